// A leaver's own reply. Nothing here takes an id, so nobody can ask for someone else's.
import calls { Edit, Seen }
import time { Date }
import server/backend { Now, Tx, User }
import server/private_rows { Private }
import ../share/questions { Reasons, WouldReturn, rather_not_say }
import ./access
import ./company_time
import ./departments { Department }
import ./recount
import ./roles { Role }
import ./state { Answers, Envelope, Minimum, State }

pub type Pick = named(Int) | rather_not_say

pub data Reply {
  reasons: Reasons,
  would_return: WouldReturn,
  earliest_date: Date,
  department: Pick? = none,  // Only a new reply can have none, and only if no department is open.
}

// What a leaver is told before they reply. Their reply keeps these, whatever the settings become.
pub data Terms { minimum: Minimum, time_zone: Text }

pub type Progress =
  | unsent
  | held(reply: Reply, is_ready: Bool)
  | included(batch: Int, released_on: Date)

// `departments` are those that they may pick.
pub data Standing { progress: Progress, terms: Terms, today: Date, departments: List<Department> }

export query mine(user: User, db: State, now: Now) -> Standing {
  claim if user.role == Role.leaver.rank() { succeeds }
  claim if succeeds {
    match result.progress {
      :unsent => db.envelopes.row(user.id) is none and result.terms == company_terms(db)
      :held(reply, is_ready) => is_held(db, user.id, reply)
        and reply.department is not none
        and is_ready == db.is_due(user.id, now)
        and is_promised(db, user.id, result.terms)
      :included(number, _) => db.envelopes.row(user.id)?.batch == number
    }
  }

  envelope = access.own_envelope(db, user)
  Standing {
    progress: if envelope is some(sent) { progress_of(db, user, sent, now) } else { :unsent },
    terms: terms_for(db, envelope),
    today: company_time.today(db, now),
    departments: offered(db, user),
  }
}

export mutation send(user: User, edit db: State, edit tx: Tx, terms: Seen<Terms>, reply: Reply) {
  spec is_acceptable = (old db).envelopes.row(user.id) is none
    and reply.earliest_date >= company_time.today(old db, old tx.now)
    and terms.value == company_terms(old db)
    and (is_on_offer(old db, reply.department)
      or (reply.department is none and none_is_open(old db)))
  claim if user.role == Role.leaver.rank() { succeeds == is_acceptable }
  claim if succeeds {
    is_held(db, user.id, reply) and is_promised(db, user.id, terms.value)
  }

  if waiting_envelope(db, user) is not none {
    fail calls.invalid("You've already sent a reply. You can change or withdraw that one.")
  }

  check_date(db, tx.now, reply.earliest_date)
  if reply.department is not none or departments.is_any_open(db) {
    check_pick(db, reply.department)
  }

  seal(edit db, user, terms, reply)
}

export mutation change(
  user: User,
  edit db: State,
  edit tx: Tx,
  terms: Seen<Terms>,
  edited: Edit<Reply>,
) -> Reply {
  claim if succeeds {
    is_held(db, user.id, result) and is_promised(db, user.id, terms.value)
  }

  claim if succeeds {
    is_on_offer(old db, result.department)
      or recount.answers_of(db, user.id)?.department
        == recount.answers_of(old db, user.id)?.department
  }

  claim every was: Reply {
    every typed: Reply {
      if identical(edited, Edit.of(was, typed)) {
        if succeeds {
          result == typed
        } else {
          not is_fair_change(old db, user, old tx.now, terms.value, was, typed)
        }
      }
    }
  }

  envelope = waiting_envelope(db, user)
    else fail calls.invalid("Your reply has been withdrawn. You can send a new one.")
  saved = open(db, user, envelope)
  reply = edited.over(saved)
  if reply.earliest_date != saved.earliest_date { check_date(db, tx.now, reply.earliest_date) }
  if reply.department != saved.department { check_pick(db, reply.department) }
  seal(edit db, user, terms, reply)
  reply
}

// This takes no `Seen`, since someone who wants out wants out whatever their reply now says.
export mutation withdraw(user: User, edit db: State) {
  spec is_included = (old db).envelopes.row(user.id)?.batch is not none
  claim if user.role == Role.leaver.rank() { fails == is_included }
  claim if succeeds {
    db.envelopes.row(user.id) is none and db.answers.row(user.id) is none
  }

  _ = waiting_envelope(db, user)
  db.envelopes.remove(user.id)
  db.answers.remove(user.id)
}

fn progress_of(db: State, user: User, envelope: Envelope, now: Moment) -> Progress {
  is_ready = envelope.opens_at <= now and envelope.earliest_date <= company_time.today(db, now)
  number = envelope.batch else return :held(open(db, user, envelope), is_ready)
  batch = db.batches.get(number) else panic("a batch is never removed")
  :included(number, batch.released_on)
}

fn terms_for(db: State, envelope: Envelope?) -> Terms {
  sent = envelope else return Terms { minimum: db.minimum, time_zone: db.time_zone }
  Terms { minimum: sent.promised_minimum, time_zone: sent.time_zone }
}

// Returns none if they have no reply, and fails if it's in a batch.
fn waiting_envelope(db: State, user: User) -> Envelope? {
  envelope = access.own_envelope(db, user)
  if envelope?.batch is some(number) {
    fail calls.invalid(
      "Your reply is already in batch {number}, so it can't be changed or withdrawn."
    )
  }

  envelope
}

fn check_date(db: State, now: Moment, date: Date) {
  if date < company_time.today(db, now) {
    fail calls.invalid("That date has passed. Choose today or later.", field: "earliest_date")
  }
}

fn check_pick(db: State, pick: Pick?) {
  picked =
    pick else fail calls.invalid("Pick a department, or “{rather_not_say}”.", field: "department")
  if picked is :named(number) and db.departments.get(number)?.is_open != true {
    fail calls.invalid("That department is no longer on the list. Pick again.", field: "department")
  }
}

// The open ones, and the one that their reply already names.
fn offered(db: State, user: User) -> List<Department> {
  own = access.own_answers(db, user)?.department
  departments.all(db).filter(it => it.is_open or it.number == own)
}

fn open(db: State, user: User, envelope: Envelope) -> Reply {
  Answers { reasons, would_return, department } =
    access.own_answers(db, user) else panic("a waiting reply has answers")
  pick: Pick = if department is some(number) { :named(number) } else { :rather_not_say }
  Reply { reasons, would_return, earliest_date: envelope.earliest_date, department: pick }
}

fn seal(edit db: State, user: User, seen: Seen<Terms>, reply: Reply) {
  // The rules go by what's on the envelope, so it has to have what the leaver chose and was shown.
  claim if succeeds {
    db.envelopes.row(user.id) is some(sealed)
      and sealed.earliest_date == reply.earliest_date
      and sealed.opens_at == company_time.start_of(reply.earliest_date, seen.value.time_zone)
      and sealed.promised_minimum == seen.value.minimum
  }

  terms = terms_for(db, db.envelopes.get(user.id))
  seen.check_unchanged(
    terms,
    message: "The minimum batch size or the time zone has just changed. Check them, and try again.",
  )

  Reply { reasons, would_return, earliest_date, department: pick } = reply
  db.envelopes.put(user.id, Envelope {
    earliest_date,
    time_zone: terms.time_zone,
    opens_at: company_time.start_of(earliest_date, terms.time_zone),
    promised_minimum: terms.minimum,
  })

  department: Int? = if pick is some(:named(number)) { number } else { none }
  db.answers.put(user.id, Private(user.id, Answers { reasons, would_return, department }))
}

// ## What the claims mean

// Whether just this reply is saved for them, and is in no batch.
spec fn is_held(db: State, author: Str, reply: Reply) -> Bool {
  db.envelopes.row(author) is some(envelope)
    and envelope.batch is none
    and envelope.earliest_date == reply.earliest_date
    and recount.answers_of(db, author) is some(saved)
    and saved.reasons == reply.reasons
    and saved.would_return == reply.would_return
    and every number: Int {
      (saved.department == number) == (reply.department == some(:named(number)))
    }
}

spec fn is_on_offer(db: State, pick: Pick?) -> Bool {
  match pick {
    some(:named(number)) => db.departments.row(number)?.is_open == true
    some(:rather_not_say) => true
    none => false
  }
}

spec fn none_is_open(db: State) -> Bool {
  every number: Int { db.departments.row(number)?.is_open != true }
}

spec fn is_promised(db: State, author: Str, terms: Terms) -> Bool {
  db.envelopes.row(author) is some(envelope)
    and envelope.promised_minimum == terms.minimum
    and envelope.time_zone == terms.time_zone
}

spec fn company_terms(db: State) -> Terms { Terms { minimum: db.minimum, time_zone: db.time_zone } }

// Whether a leaver's screen is up to date, they kept their date or chose one that hasn't passed,
// and they kept their department or picked one that's on offer.
spec fn is_fair_change(
  db: State,
  user: User,
  now: Moment,
  terms: Terms,
  was: Reply,
  typed: Reply,
) -> Bool {
  user.role == Role.leaver.rank()
    and is_held(db, user.id, was)
    and is_promised(db, user.id, terms)
    and was.department is not none
    and (typed.department == was.department or is_on_offer(db, typed.department))
    and (typed.earliest_date == was.earliest_date
      or typed.earliest_date >= company_time.today(db, now))
}
