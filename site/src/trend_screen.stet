// One department's totals across the batches. The officer learns of a department only from its
// parts, and is never sent the admins' list.
import icons { Icon }
import ../../share/totals { Totals }
import ../../src/batches { Batch, Followed }
import ./bars { AnswerCards, Bar, NoBar }
import ./charts { Change }
import ./figures { Answer }
import ./layout { Shell }

view TrendScreen(edit department: Int? = none) at "/by-department" in Shell {
  live released = await Server.batches.released()
  live followed = await Server.batches.followed()
  live picked = @followed.first_where(it => it.number == @department) else @followed.first()

  <title>"By department"</title>
  <main class="flow">
    <h1>"By department"</h1>
    if @picked is some(picked) {
      <label>
        "Department"
        <select aria-label="Department" value={picked.number} on.change={@department = value}>
          for choice in @followed { <option value={choice.number}>{choice.name}</option> }
        </select>
      </label>
      <OtherNames department={picked} released={@released}/>
      <Trend department={picked.number} released={@released}/>
    } else {
      <div class="empty">
        <Icon name={icons.network}/>
        <p>
          "No department has been shown separately yet. A larger batch can show more departments."
        </p>
      </div>
    }
  </main>
}

// Tells the officer what to look for in the reports from before a rename.
view OtherNames(department: Followed, released: [Batch]) {
  for name, numbers in other_names(department, released) {
    <p class="muted other-name">
      "It was called “{name}” in {if numbers.size == 1 { "batch" } else { "batches" }} {numbers.join(", ")}."
    </p>
  }
}

// Gives the numbers of the batches that have each name.
fn other_names(department: Followed, released: [Batch]) -> Map<Text, List<Text>> {
  var names = Map<Text, List<Text>>()
  for batch in released {
    part = batch.parts.first_where(it => it.department == department.number) else continue
    if part.name != department.name { names.get_or_insert(part.name, []).push("{batch.number}") }
  }

  names
}

// Returns none if it isn't one of the batch's parts.
fn totals_in(batch: Batch, department: Int) -> Totals? {
  batch.parts.first_where(it => it.department == department)?.totals
}

view Trend(department: Int, released: [Batch]) {
  live parts = released.filter_map(batch => totals_in(batch, department))
  live latest_batch = released.last_where(batch => totals_in(batch, department) is not none)?.number

  latest = @parts.last() else return
  number = @latest_batch else return

  <p class="muted">
    "Shown separately in {@parts.size.with_noun("batch", "batches")}, with {@parts.sum(it => it.replies)} replies in all. Changes are from all its earlier parts together."
  </p>
  <AnswerCards ranked_by={latest}>
    view chart(answer) {
      <Headline answer={answer} parts={@parts} latest_batch={number}/>
      for batch in released.reversed() {
        if totals_in(batch, department) is some(own) {
          <Bar label="Batch {batch.number}" share={answer.share_in(own)}/>
        } else {
          <NoBar label="Batch {batch.number}"/>
        }
      }
    }
  </AnswerCards>
}

view Headline(answer: Answer, parts: [Totals], latest_batch: Int) {
  latest = parts.last() else return
  overall = answer.share_in_all(parts) else return
  share = answer.share_in(latest)

  <div class="headline">
    <p><strong>"{share.percent()}%"</strong> " in batch {latest_batch}"</p>
    <Change share={share} before={answer.share_in_all(parts[..parts.size - 1])}/>
    <small>"{overall.fraction()} in all ({overall.percent()}%)"</small>
  </div>
}
