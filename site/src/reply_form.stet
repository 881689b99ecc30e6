// The questionnaire. Its forms say `data-never-store`, since a leaver may be on a company laptop
// that they're about to hand back.
import calls
import editing { Draft }
import icons { Drawing, Icon }
import time { Date }
import ../../share/questions { Reason, WouldReturn }
import ../../src/replies { Reply, Terms }

pub view NewReplyForm(terms: Terms, today: Date) {
  live agreed = calls.deciding_on(terms)
  var draft = Draft<Reply>.blank()

  <form
    edits={edit @draft}
    key={1}
    data-never-store=""
    on.submit={await Server.replies.send(@agreed.seen, form)}
  >
    <Questions draft={edit @draft} today={today}/>
    <footer><button class="primary"><Icon name={icons.lock}/>"Seal my reply"</button></footer>
  </form>
}

pub view ChangeReplyForm(reply: Reply, terms: Terms, today: Date, on.close) {
  live agreed = calls.deciding_on(terms)
  var draft = Draft.of(reply)

  <form
    edits={edit @draft}
    key={1}
    data-never-store=""
    on.submit={
      await Server.replies.change(@agreed.seen, form)
      on.close()
    }
  >
    <Questions draft={edit @draft} today={today}/>
    <footer>
      <button type="button" on.click={on.close()}>"Cancel"</button>
      <button class="primary">"Save changes"</button>
    </footer>
  </form>
}

view Questions(edit draft: Draft<Reply>, today: Date) {
  <fieldset name="reasons">
    <legend><h2>"Why are you leaving?"</h2></legend>
    <p class="muted">"Choose all that played a part."</p>
    <div class="choices">
      for reason in Reason.all {
        <label class="choice">
          <Icon name={icon_for(reason)}/>
          <span>{reason.label} <small>{reason.hint}</small></span>
          <input
            type="checkbox"
            aria-label={reason.label}
            value={reason}
            checked={edit @draft.reasons}
          />
        </label>
      }
    </div>
  </fieldset>
  <fieldset name="would_return">
    <legend><h2>"Would you work here again?"</h2></legend>
    <div class="choices short">
      for answer in WouldReturn.all {
        <label class="choice">
          <span>{answer.label}</span>
          <input type="radio" value={answer} checked={edit @draft.would_return}/>
        </label>
      }
    </div>
  </fieldset>
  <DateQuestion date={edit @draft.earliest_date} today={today}/>
}

table Delay | label: Str    | months: Int {
  today     | "Today"       | 0
  month     | "In a month"  | 1
  quarter   | "In 3 months" | 3
  half_year | "In 6 months" | 6
}

view DateQuestion(edit date: Draft<Date>, today: Date) {
  <fieldset name="earliest_date">
    <legend><h2>"From when may your answers be used?"</h2></legend>
    <p class="muted">
      "You might wait until after your last day, your final pay or your reference."
    </p>
    <div class="row">
      <input type="date" aria-label="Earliest date" value={edit @date} required/>
      for delay in Delay.all {
        day = today.plus_months(delay.months) else continue
        <button type="button" aria-pressed={@date.value() == day} on.click={@date.set(day)}>
          {delay.label}
        </button>
      }
    </div>
  </fieldset>
}

pub table icon_for(reason: Reason) -> Drawing {
  :pay         => icons.wallet
  :growth      => icons.sprout
  :manager     => icons.user_round
  :workload    => icons.gauge
  :flexibility => icons.clock
  :recognition => icons.award
  :culture     => icons.users_round
  :direction   => icons.compass
  :work        => icons.briefcase
  :offer       => icons.door_open
  :personal    => icons.house
  :other       => icons.ellipsis
}
