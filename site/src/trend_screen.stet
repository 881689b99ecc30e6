// One department's totals across the batches. The officer learns of a department only from its
// parts, and is never sent the admins' list.
import icons { Icon }
import ../../share/totals { Totals }
import ../../src/batches { Batch }
import ./bars { Answer, AnswerCards, Bar, NoBar }
import ./charts { Change }
import ./figures { percent }
import ./layout { Shell }

view TrendScreen(edit department: Int? = none) at "/by-department" in Shell {
  live released = await Server.batches.released()
  live names = department_names(@released)
  live numbers = @names.keys().sorted()
  live picked = if @department is some(asked) and @names.has(asked) {
    @department
  } else {
    @numbers.first()
  }

  <title>"By department"</title>
  <main class="flow">
    <h1>"By department"</h1>
    if @picked is some(picked) {
      <label>
        "Department"
        <select aria-label="Department" value={picked} on.change={@department = value}>
          for number in @numbers { <option value={number}>{@names[number]}</option> }
        </select>
      </label>
      <Trend department={picked} released={@released}/>
    } else {
      <div class="empty">
        <Icon name={icons.network}/>
        <p>
          "No department has been shown separately yet. A larger batch can show more departments."
        </p>
      </div>
    }
  </main>
}

fn department_names(released: [Batch]) -> Map<Int, Text> {
  var names = Map<Int, Text>()
  for batch in released {
    for part in batch.parts {
      if part.department is some(number) { names[number] = part.name }
    }
  }

  names
}

// Returns none if it isn't one of the batch's parts.
fn totals_in(batch: Batch, department: Int) -> Totals? {
  batch.parts.first_where(it => it.department == department)?.totals
}

view Trend(department: Int, released: [Batch]) {
  live parts = released.filter_map(batch => totals_in(batch, department))
  live latest_batch = released.last_where(batch => totals_in(batch, department) is not none)?.number

  latest = @parts.last() else return
  number = @latest_batch else return

  <p class="muted">
    "Shown separately in {@parts.size.with_noun("batch", "batches")}, with {@parts.sum(it => it.replies)} replies in all. Changes are from all its earlier parts together."
  </p>
  <AnswerCards ranked_by={latest}>
    view chart(answer) {
      <Headline answer={answer} parts={@parts} latest_batch={number}/>
      for batch in released.reversed() {
        if totals_in(batch, department) is some(own) {
          <Bar label="Batch {batch.number}" count={answer.count_in(own)} whole={own.replies}/>
        } else {
          <NoBar label="Batch {batch.number}"/>
        }
      }
    }
  </AnswerCards>
}

view Headline(answer: Answer, parts: [Totals], latest_batch: Int) {
  latest = parts.last() else return
  share = percent(answer.count_in(latest), latest.replies)
  before = figures.overall_percent(parts[..parts.size - 1], it => answer.count_in(it))
  (count, replies) = (parts.sum(it => answer.count_in(it)), parts.sum(it => it.replies))

  <div class="headline">
    <p><strong>"{share}%"</strong> " in batch {latest_batch}"</p>
    <Change share={share} before={before}/>
    <small>"{count} of {replies} in all ({percent(count, replies)}%)"</small>
  </div>
}
