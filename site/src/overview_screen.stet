// The officer's first screen.
import ../../src/batches
import ./layout { Shell }
import ./next_batch { NextBatchCard }

view OverviewScreen() at "/overview" in Shell {
  live next = await Server.batches.next()

  <title>"Overview"</title>
  <main class="flow">
    <h1>"Why people leave"</h1>
    <NextBatchCard next={@next}/>
  </main>
}
