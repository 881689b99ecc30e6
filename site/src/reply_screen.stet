// A leaver's one screen: the questionnaire, and then what has become of their reply.
import icons { Icon }
import locale
import time { Date }
import widgets/dialog
import widgets/toasts
import ../../share/questions { Reason, rather_not_say }
import ../../src/departments { Department }
import ../../src/replies { Reply, Standing, Terms }
import ./layout { Shell }
import ./reason_icons { icon_for }
import ./reply_form { ChangeReplyForm, NewReplyForm }

const sign_out_advice = "You'll be signed out one hour after you signed in. Until then anyone who uses this device can see this page, so sign out if it's shared or the company's."

view ReplyScreen() at "/reply" in Shell {
  live standing = await Server.replies.mine()

  <title>"Your reply"</title>
  <main class="flow">
    <div class="with-aside">
      <div class="stack content">
        match @standing.progress {
          :unsent => {
            <hgroup>
              <h1>"Before you go"</h1>
              <p>
                if @standing.departments.is_empty() { "Three" } else { "Four" }
                " questions. Personnel will only see your answers added up with those of at least {@standing.terms.minimum - 1} other people."
              </p>
              <p>{sign_out_advice}</p>
            </hgroup>
            <NewReplyForm
              terms={@standing.terms}
              today={@standing.today}
              offered={@standing.departments}
            />
          }
          :held(reply, is_ready) => <Held reply={reply} is_ready={is_ready} standing={@standing}/>
          :included(batch, released_on) => <Included batch={batch} released_on={released_on}/>
        }
      </div>
      if @standing.progress is not :included(_, _) { <Promises terms={@standing.terms}/> }
    </div>
  </main>
}

view Held(reply: Reply, is_ready: Bool, standing: Standing) {
  var is_changing = false

  if @is_changing {
    <h1>"Change your reply"</h1>
    <ChangeReplyForm
      reply={reply}
      terms={standing.terms}
      today={standing.today}
      offered={standing.departments}
      on.close={@is_changing = false}
    />
  } else {
    <hgroup>
      <h1>"Your reply is sealed"</h1>
      <p>"Thank you. {sign_out_advice}"</p>
    </hgroup>
    <Journey date={reply.earliest_date} is_ready={is_ready} minimum={standing.terms.minimum}/>
    <Summary reply={reply} offered={standing.departments}/>
    <div class="row">
      <button on.click={@is_changing = true}><Icon name={icons.pencil}/>"Change my reply"</button>
      <button on.click={await withdraw()}><Icon name={icons.undo_2}/>"Withdraw my reply"</button>
    </div>
  }
}

fn withdraw() {
  detail = "Your answers will be deleted, and won't be counted. You can reply again later."
  if await dialog.confirm(
    "Withdraw your reply?",
    detail,
    accept: "Withdraw",
    is_destructive: true,
  ) {
    await Server.replies.withdraw()
    toasts.show("Your reply has been withdrawn.", kind: :success)
  }
}

view Journey(date: Date, is_ready: Bool, minimum: Int) {
  <ol class="journey">
    <li aria-current={if not is_ready { "step" }}>
      <strong>"Held"</strong>
      <small>"Until {locale.date(date, :long)}"</small>
    </li>
    <li aria-current={if is_ready { "step" }}>
      <strong>"Ready"</strong>
      <small>"Waits for a batch of {minimum} or more"</small>
    </li>
    <li><strong>"Counted"</strong> <small>"Only the totals are kept"</small></li>
  </ol>
}

view Summary(reply: Reply, offered: [Department]) {
  <dl class="card summary">
    <dt>"Why you're leaving"</dt>
    <dd class="row">
      for reason in Reason.all if reply.reasons.has(reason) {
        <span class="answer"><Icon name={icon_for(reason)}/>{reason.label}</span>
      }
    </dd>
    <dt>"Would you work here again?"</dt>
    <dd class="row"><span class="answer">{reply.would_return.label}</span></dd>
    if not offered.is_empty() {
      named = offered.first_where(it => reply.department == some(:named(it.number)))
      <dt>"Your department"</dt>
      <dd class="row"><span class="answer">{named?.name else rather_not_say}</span></dd>
    }
  </dl>
}

view Included(batch: Int, released_on: Date) {
  <div class="stack thanks">
    <Icon name={icons.heart_handshake}/>
    <h1>"Your reply has been counted"</h1>
    <p>"It went into batch {batch} on {locale.date(released_on, :long)}."</p>
    <p class="muted">
      "The app has deleted your own answers and kept only totals, so your reply can no longer be changed or withdrawn. Thank you, and good luck with what comes next."
    </p>
    <p class="muted">{sign_out_advice}</p>
  </div>
}

view Promises(terms: Terms) {
  <aside class="stack">
    <h2>"What happens to your reply"</h2>
    <ul class="points">
      <li>
        <Icon name={icons.eye_off}/>
        <div>
          "Only you can open it"
          <small>
            "Nobody is shown your answers, or whether you sent any. An admin sees only that you accepted your invitation."
          </small>
        </div>
      </li>
      <li>
        <Icon name={icons.calendar_clock}/>
        <div>
          "It's held until your date"
          <small>
            "That begins at midnight, {terms.time_zone.replace("_", " ")} time. Personnel's count of ready replies then goes up by one."
          </small>
        </div>
      </li>
      <li>
        <Icon name={icons.layers}/>
        <div>
          "It's counted with at least {terms.minimum - 1} others"
          <small>
            "Personnel sees only totals, for your batch and for any large enough part of it, such as a department. If everyone in either gives the same answer, the totals will show it."
          </small>
        </div>
      </li>
      <li>
        <Icon name={icons.undo_2}/>
        <div>
          "You can take it back"
          <small>"Sign in to change or withdraw it until it's in a batch."</small>
        </div>
      </li>
    </ul>
    <small class="muted">
      "You still have to trust whoever runs this site, since they hold its files and backups. An admin could also work out your answers, by filling your batch with made-up leavers."
    </small>
  </aside>
}
