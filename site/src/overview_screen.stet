// The officer's first screen has the next batch, and then the latest one.
import icons { Icon }
import locale
import ../../src/batches
import ./layout { Shell }
import ./next_batch { NextBatchCard }
import ./report { Report }

view OverviewScreen() at "/overview" in Shell {
  live next = await Server.batches.next()
  live released = await Server.batches.released()

  <title>"Overview"</title>
  <main class="flow">
    <NextBatchCard next={@next}/>
    if @released.last() is some(latest) {
      <hgroup>
        <h1>"Latest: batch {latest.number}"</h1>
        <p>"Released on {locale.date(latest.released_on, :long)}"</p>
      </hgroup>
      <Report batch={latest} released={@released}/>
    } else {
      <div class="empty">
        <Icon name={icons.chart_column}/>
        <h1>"No batches yet"</h1>
        <p>
          "Once you release the first, you'll see here why people leave, and whether they'd return. An admin invites each leaver."
        </p>
      </div>
    }
  </main>
}
