// What the server saves. rules.stet says how it may change, and old_data.stet explains what only an
// earlier version of the app could have saved.
//
// A reply is kept in two parts, like a postal vote. Its envelope says when it may be used, and is
// all that counting needs. Its answers are private, and are deleted when they go into a batch.
part rules
part rules/people
part rules/departments
part rules/replies
part rules/batches
part rules/totals

import time { Date }
import tzdata
import server/members
import server/private_rows { Private }
import server/saved_state { Tx }
import server/store
import ../share/questions { Reasons, WouldReturn, everyone_else, rather_not_say }
import ../share/totals { Totals }
import ./company_time
import ./department_names
import ./readiness
import ./recount
import ./roles { Role }

// A form shows the message that follows each `where`.
pub type UserName = Text
  where not it.is_blank() and it.char_count() <= 100, "Enter a name of up to 100 characters."

pub type Minimum = Int where 3 <= it <= 50, "Choose a number from 3 to 50."

pub type DepartmentName = Text where 1 <= it.char_count() <= 40

pub data Department {
  name: DepartmentName,
  is_open: Bool,
  times_renamed: Int = 0,
  added_as: DepartmentName? = none,  // This is none until it's renamed.
}

pub fn Department.first_name(self) -> DepartmentName { @added_as else @name }

// The department is none for someone who'd rather not say, or who wasn't asked.
pub data Answers { reasons: Reasons, would_return: WouldReturn, department: Int? = none }

pub data Envelope {
  earliest_date: Date,
  time_zone: Text,
  opens_at: Moment,  // when that date begins there
  promised_minimum: Minimum,
  batch: Int? = none,
}

pub fn times_included(envelope: Envelope) -> Int {
  if envelope.batch is none { 0 } else { 1 }
}

pub data EnvelopeIndexes { waiting: store.Index<Moment>, batch: store.Index<Int> }

pub EnvelopeIndexes is store.Indexes<Text, Envelope> {
  fn add_keys(edit self, _author: Text, envelope: Envelope) {
    match envelope.batch {
      some(number) => @batch.add(number)
      none => @waiting.add(envelope.opens_at)
    }
  }
}

// "Everyone else" has no department or name. Any other is saved with its name at the release.
pub data Part { department: Int?, totals: Totals, name: DepartmentName? = none }

// Which of a batch's parts is meant. Code goes by this, and not by a part's `department`, whose
// none could be taken for a reply's "Rather not say".
pub type PartId = department(Int) | everyone_else

pub fn Part.id(self) -> PartId {
  claim every number: Int { (result == :department(number)) == (@department == number) }

  if @department is some(number) { :department(number) } else { :everyone_else }
}

pub data Batch { released_on: Date, totals: Totals, parts: List<Part> = [] }

pub type State {
  pub minimum: Minimum = 5,
  pub time_zone: Text = "UTC",

  // These are by account id, so nobody has two replies.
  pub names: store.Table<Text, UserName> = store.Table(),
  pub envelopes: store.Table<Text, Envelope, store.InMemory, EnvelopeIndexes> = store.Table(),
  pub answers: store.Table<Text, Private<Answers>> = store.Table(),
  pub disabled_since: store.Table<Text, Moment> = store.Table(),

  // These are by number, from 1.
  pub batches: store.Table<Int, Batch> = store.Table(),
  pub departments: store.Table<Int, Department> = store.Table(),
}

pub State is store.Tables

// Whether they have a reply that's in no batch, and whose date has begun in the zone that they saw.
pub spec fn State.has_opened(self, author: Str, now: Moment) -> Bool {
  @envelopes.row(author) is some(envelope) and envelope.batch is none and envelope.opens_at <= now
}

// Whether that date has also begun in the zone that the company has now.
pub spec fn State.is_due(self, author: Str, now: Moment) -> Bool {
  @has_opened(author, now)
    and company_time.date_in(@time_zone, now) is some(company_date)
    and @envelopes.row(author) is some(envelope)
    and envelope.earliest_date <= company_date
}

pub spec fn State.is_ready(self, author: Str, now: Moment) -> Bool {
  @is_due(author, now) and @disabled_since.row(author) is none
}

pub const database = saved_state.Database<State>.new()

// Users sign in with an email address that they've shown is theirs. Their session is in a cookie.
pub const store_options: saved_state.Options = saved_state.Options {
  members: members.Options {
    token_transport: :cookie,
    lifetime: 1h,  // since leavers hand their laptops back to personnel
    names: :confirmed_emails,
    top_role: Role.admin.rank(),  // so that an admin who leaves can be removed by another
  },
}
