// The questionnaire.
import calls
import editing { Draft }
import icons { Icon }
import time { Date }
import ../../share/questions { Reason, WouldReturn, rather_not_say }
import ../../src/departments { Department }
import ../../src/replies { Pick, Reply, Terms }
import ./reason_icons { icon_for }

// A leaver may be on a company laptop that they're about to hand back. `data-never-store` keeps the
// fields out of the page's storage, and `autocomplete="off"` out of the browser's saved session.
view PrivateForm(children: view(), ...form) {
  <form data-never-store="" autocomplete="off" ...>children()</form>
}

pub view NewReplyForm(terms: Terms, today: Date, offered: [Department]) {
  live agreed = calls.deciding_on(terms)
  var draft = Draft<Reply>.blank()

  <PrivateForm
    edits={edit @draft}
    key={1}
    on.submit={await Server.replies.send(@agreed.seen, form)}
  >
    <Questions draft={edit @draft} today={today} offered={offered} unasked={none}/>
    <footer><button class="primary"><Icon name={icons.lock}/>"Seal my reply"</button></footer>
  </PrivateForm>
}

pub view ChangeReplyForm(reply: Reply, terms: Terms, today: Date, offered: [Department], on.close) {
  live agreed = calls.deciding_on(terms)
  var draft = Draft.of(reply)

  <PrivateForm
    edits={edit @draft}
    key={1}
    on.submit={
      await Server.replies.change(@agreed.seen, form)
      on.close()
    }
  >
    <Questions draft={edit @draft} today={today} offered={offered} unasked={reply.department}/>
    <footer>
      <button type="button" on.click={on.close()}>"Cancel"</button>
      <button class="primary">"Save changes"</button>
    </footer>
  </PrivateForm>
}

// `unasked` is the department to send if there are none to pick from.
view Questions(edit draft: Draft<Reply>, today: Date, offered: [Department], unasked: Pick?) {
  // If the last department closes, a pick that stayed would be refused, and couldn't be changed.
  task drop_pick {
    run while offered.is_empty()

    @draft.department.set(unasked)
  }

  <fieldset name="reasons">
    <legend><h2>"Why are you leaving?"</h2></legend>
    <p class="muted">"Choose all that played a part."</p>
    <div class="choices">
      for reason in Reason.all {
        <label class="choice">
          <Icon name={icon_for(reason)}/>
          <span>{reason.label} <small>{reason.hint}</small></span>
          <input
            type="checkbox"
            aria-label={reason.label}
            value={reason}
            checked={edit @draft.reasons}
          />
        </label>
      }
    </div>
  </fieldset>
  <fieldset name="would_return">
    <legend><h2>"Would you work here again?"</h2></legend>
    <div class="choices short">
      for answer in WouldReturn.all {
        <label class="choice">
          <span>{answer.label}</span>
          <input type="radio" value={answer} checked={edit @draft.would_return}/>
        </label>
      }
    </div>
  </fieldset>
  if not offered.is_empty() {
    <DepartmentQuestion pick={edit @draft.department} offered={offered}/>
  }
  <DateQuestion date={edit @draft.earliest_date} today={today}/>
}

view DepartmentQuestion(edit pick: Draft<Pick?>, offered: [Department]) {
  <fieldset name="department">
    <legend><h2>"Which department are you leaving?"</h2></legend>
    <p class="muted">
      "Whichever you pick, even “{rather_not_say}”, you may be counted in a smaller group than your whole batch, though never one that's smaller than you were promised. Personnel knows who has left each department."
    </p>
    <div class="choices">
      for department in offered {
        <PickChoice picked={edit @pick} pick={:named(department.number)} label={department.name}>
          if not department.is_open { <small>"It has closed, but you can keep it"</small> }
        </PickChoice>
      }
      <PickChoice picked={edit @pick} pick={:rather_not_say} label={rather_not_say}/>
    </div>
  </fieldset>
}

view PickChoice(edit picked: Draft<Pick?>, pick: Pick, label: Str, children: view()) {
  <label class="choice">
    <span>{label} children()</span>
    <input
      type="radio"
      name="department"
      aria-label={label}
      form-part={edit @picked}
      checked={@picked.value() == some(pick)}
      on.change={@picked.set(pick)}
    />
  </label>
}

table Delay | label: Str    | months: Int {
  today     | "Today"       | 0
  month     | "In a month"  | 1
  quarter   | "In 3 months" | 3
  half_year | "In 6 months" | 6
}

view DateQuestion(edit date: Draft<Date>, today: Date) {
  <fieldset name="earliest_date">
    <legend><h2>"From when may your answers be used?"</h2></legend>
    <p class="muted">
      "You might wait until after your last day, your final pay or your reference."
    </p>
    <div class="row">
      <input type="date" aria-label="Earliest date" value={edit @date} required/>
      for delay in Delay.all {
        day = today.plus_months(delay.months) else continue
        <button type="button" aria-pressed={@date.value() == day} on.click={@date.set(day)}>
          {delay.label}
        </button>
      }
    </div>
  </fieldset>
}
