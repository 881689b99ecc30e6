// These tests break each rule in rules.stet on purpose. The mutations never do, so nothing else
// would notice if a rule were weakened or removed. The invariants about batches can't be reached
// here, since a rule refuses such a change first.
import ./tally

const today = Date { year: 2027, month: 3, day: 1 }
const for_pay = Answers { reasons: [:pay], would_return: :no }
const for_growth = Answers { reasons: [:growth], would_return: :yes }

// Al, Ab and Aj are in batch 1. Ann, Bo and Cy are ready, and just make the minimum. Di's and Ed's
// dates are a moment away, and Ed was promised a batch of four.
fn sample_state() -> State {
  var sample = State { minimum: 3 }
  for author in ["al", "ab", "aj", "ann", "bo", "cy"] { force_reply(edit sample, author) }
  force_reply(edit sample, "di", wait: 1ms)
  force_reply(edit sample, "ed", wait: 1ms, promised_minimum: 4)
  force_batch(edit sample, ["al", "ab", "aj"], number: 1)
  sample
}

fn force_reply(edit db: State, author: Str, wait: Duration = 0s, promised_minimum: Minimum = 3) {
  opens_at = today.start_of_day() + wait
  db.envelopes.put(author, Envelope {
    earliest_date: today,
    time_zone: "UTC",
    opens_at,
    promised_minimum,
  })

  db.answers.put(author, Private(author, for_pay))
}

fn force_batch(edit db: State, authors: [Str], number: Int = 2) {
  db.batches.put(number, batch_of(authors.size, for_pay))
  for author in authors {
    _ = db.envelopes.update(author, envelope => { envelope.batch = number })
    db.answers.remove(author)
  }
}

fn batch_of(size: Size, answers: Answers) -> Batch { unsplit(List.filled(size, answers)) }

fn unsplit(replies: [Answers]) -> Batch {
  totals = tally.add_up(replies)
  Batch { released_on: today, totals, parts: [Part { department: none, totals }] }
}

// Returns the name of the first rule that the edit breaks, or "" if it's allowed.
fn broken_by(user_id: Str, before: State = sample_state(), make_edit: fn(edit State)) -> Text {
  role = Role.from_name(user_id) else :leaver
  var after = copy before, tx = saved_state.fake_tx(user_id, today.start_of_day(), role.rank())
  make_edit(edit after)
  saved_state.run_rules(before, after, edit tx)
  if tx.broken_rule is some(rule) { "{rule.text()}" } else { "" }
}

test "only an admin can set someone else's name, or change the settings" {
  other = each("officer", "bo")
  expect broken_by(each("ann", "admin"), db => db.names.put("ann", "Ann")) == ""
  expect broken_by(other, db => db.names.put("ann", "Ann")).contains("someone else's name")
  expect broken_by("admin", db => { db.minimum = 4 }) == ""
  expect broken_by(other, db => { db.minimum = 4 }).contains("settings")
  expect broken_by(other, db => { db.time_zone = "Asia/Tokyo" }).contains("settings")
}

test "only an admin can add or close a department, and nobody can remove one" {
  sales = Department { name: "Sales", is_open: true }
  var listed = sample_state()
  listed.departments.put(1, sales)
  (number, name) = each((1, "Sales"), (2, "Legal"))
  closed = Department { name, is_open: false }
  expect broken_by("admin", listed, db => db.departments.put(number, closed)) == ""
  expect broken_by(each("officer", "ann"), listed, db => db.departments.put(number, closed))
    .contains("only an admin")
  expect broken_by("admin", listed, db => db.departments.remove(1)).contains("never removed")
}

test "only an admin can rename a department, which keeps its first name and takes no other's" {
  var listed = sample_state()
  listed.departments.put(
    1,
    each(
      Department { name: "Slaes", is_open: true },
      Department { name: "Retail", is_open: true, added_as: "Slaes" },
    ),
  )
  listed.departments.put(2, Department { name: "Legal", is_open: false })
  sales = Department { name: "Sales", is_open: true, added_as: "Slaes" }
  expect broken_by("admin", listed, db => db.departments.put(1, sales)) == ""
  expect broken_by(each("officer", "ann"), listed, db => db.departments.put(1, sales))
    .contains("only an admin")
  for (renamed, rule) in [
    (Department { ..sales, added_as: none }, "first name"),
    (Department { ..sales, added_as: "Retail" }, "first name"),
    (Department { ..sales, name: "LEGAL" }, "same name"),
  ] {
    expect broken_by("admin", listed, db => db.departments.put(1, renamed)).contains(rule)
  }
}

test "no change gives two departments one name, in any case, open or closed" {
  var listed = sample_state()
  listed.departments.put(1, Department { name: "Études", is_open: each(true, false) })
  name = each("Études", "éTUDES", "E\u{301}tudes", "Étu\u{ad}des")
  twin = Department { name, is_open: true }
  expect broken_by("admin", listed, db => db.departments.put(2, twin)).contains("same name")
  expect broken_by("admin", db => {
    for number in [1, 2] { db.departments.put(number, twin) }
  }).contains("same name")
}

test "no change gives a department a blank name or one of the app's, but it may keep one" {
  name = each("\u{200b}", "Everyone  else", "rather\u{a0}not say")
  var listed = sample_state()
  listed.departments.put(1, Department { name: "Sales", is_open: true })
  listed.departments.put(2, Department { name, is_open: true })
  added = Department { name, is_open: false }
  expect broken_by("admin", listed, db => db.departments.put(2, added)) == ""
  expect broken_by("admin", db => db.departments.put(1, added)).contains("app's own")
  listed.departments.remove(2)
  renamed = Department { ..added, added_as: "Sales" }
  expect broken_by("admin", listed, db => db.departments.put(1, renamed)).contains("app's own")
}

test "only its author can send, change or withdraw a reply" {
  other = each("bo", "officer", "admin")
  expect broken_by("flo", db => force_reply(edit db, "flo")) == ""
  expect broken_by(other, db => force_reply(edit db, "flo")).contains("its author")
  expect broken_by(other, db => force_reply(edit db, "di")).contains("its author")
  expect broken_by(other, db => db.envelopes.remove("ann")).contains("its author")
  expect broken_by(other, db => db.answers.remove("ann")).contains("its author")
  expect broken_by(other, db => db.answers.put("ann", Private("ann", for_growth)))
    .contains("its author")
}

test "an officer or an admin can't pad a batch with a reply of their own" {
  who = each("officer", "admin")
  expect broken_by(who, db => force_reply(edit db, who)).contains("can't reply")
}

test "only an officer can release a batch" {
  expect broken_by("officer", db => force_batch(edit db, ["ann", "bo", "cy"])) == ""
  expect broken_by(each("ann", "admin"), db => force_batch(edit db, ["ann", "bo", "cy"]))
    .contains("only an officer")
}

test "a batch meets today's minimum, and the one that each leaver was promised" {
  raised = State { ..sample_state(), minimum: 4 }
  expect broken_by("officer", raised, db => force_batch(edit db, ["ann", "bo", "cy"]))
    .contains("minimum size")

  var with_ed = sample_state()
  force_reply(edit with_ed, "ed", promised_minimum: 4)
  expect broken_by("officer", with_ed, db => force_batch(edit db, ["ann", "bo", "cy", "ed"])) == ""
  force_reply(edit with_ed, "cy", wait: 1ms)
  expect broken_by("officer", with_ed, db => force_batch(edit db, ["ann", "bo", "ed"]))
    .contains("promised")
}

test "a batch takes every reply that's ready, but not a disabled leaver's" {
  var with_flo = sample_state()
  force_reply(edit with_flo, "flo", wait: each(0s, -240h))
  expect broken_by("officer", with_flo, db => force_batch(edit db, ["ann", "bo", "cy"]))
    .contains("every reply")
  with_flo.disabled_since.put("flo", today.start_of_day())
  expect broken_by("officer", with_flo, db => force_batch(edit db, ["ann", "bo", "cy"])) == ""
}

test "a batch leaves out only the replies that it couldn't take, even together" {
  var waiting = sample_state()
  force_reply(edit waiting, "flo", promised_minimum: 5)
  expect broken_by("officer", waiting, db => force_batch(edit db, ["ann", "bo", "cy"])) == ""

  force_reply(edit waiting, "gus", promised_minimum: 5)
  force_reply(edit waiting, "hal", promised_minimum: 7)
  expect broken_by("officer", waiting, db => force_batch(edit db, ["ann", "bo", "cy"]))
    .contains("every reply")
  expect broken_by("officer", waiting, db => force_batch(edit db, [
    "ann", "bo", "cy", "flo", "gus",
  ])) == ""
}

test "a batch can't claim more replies than it has" {
  expect broken_by("officer", db => {
    force_batch(edit db, ["ann"])
    db.batches.put(2, batch_of(3, for_pay))
  }).contains("replies put in it")
}

test "no reply is included before its date" {
  expect broken_by("officer", db => force_batch(edit db, ["ann", "bo", "di"])).contains("its date")
}

test "a batch isn't dated before any of its replies" {
  expect broken_by("officer", db => {
    force_batch(edit db, ["ann", "bo", "cy"])
    _ = db.batches.update(2, batch => { batch.released_on = Date { ..today, month: 2, day: 28 } })
  }).contains("dated before")
}

fn reseal(edit db: State, author: Str, change: fn(edit Envelope)) {
  _ = db.envelopes.update(author, change)
}

test "not even its author can make an envelope that opens before or after its day begins" {
  expect broken_by("flo", db => force_reply(edit db, "flo", wait: each(-1ms, 1ms)))
    .contains("day begins")

  tomorrow = Date { ..today, day: 2 }
  expect broken_by("ann", db => reseal(edit db, "ann", it => { it.earliest_date = tomorrow }))
    .contains("day begins")
  expect broken_by("ann", db => reseal(edit db, "ann", it => {
    it.earliest_date = tomorrow
    it.opens_at = tomorrow.start_of_day()
  })) == ""
}

test "an envelope can't be opened sooner by a choice of time zone" {
  in_tokyo = State { ..sample_state(), time_zone: "Asia/Tokyo" }
  for (author, before, broken) in [
    ("flo", copy in_tokyo, false),
    ("flo", sample_state(), true),
    ("ann", copy in_tokyo, true),
  ] {
    rule = broken_by(author, before, db => {
      force_reply(edit db, author, wait: -9h)
      reseal(edit db, author, it => { it.time_zone = "Asia/Tokyo" })
    })

    expect if broken { rule.contains("terms") } else { rule == "" }
  }
}

test "a new envelope promises the minimum, and one that's changed keeps its promise" {
  raised = State { ..sample_state(), minimum: 5 }
  author = each("flo", "ed")
  expect broken_by(author, raised, db => force_reply(edit db, author)).contains("terms")
  expect broken_by("flo", raised, db => force_reply(edit db, "flo", promised_minimum: 5)) == ""
  expect broken_by("ed", raised, db => force_reply(edit db, "ed", promised_minimum: 4)) == ""
  expect broken_by("ed", raised, db => force_reply(edit db, "ed", promised_minimum: 5))
    .contains("terms")
  expect broken_by("ed", db => force_reply(edit db, "ed")).contains("terms")
}

test "a reply that's in a batch can't be used again, sent again or withdrawn" {
  expect broken_by("officer", db => force_batch(edit db, ["ann", "bo", "al"])).contains("stays")
  expect broken_by("al", db => force_reply(edit db, "al")).contains("stays")
  expect broken_by("al", db => db.envelopes.remove("al")).contains("stays")
}

test "including a reply deletes its answers" {
  expect broken_by("officer", db => {
    force_batch(edit db, ["ann", "bo", "cy"])
    db.answers.put("ann", Private("ann", for_pay))
  }).contains("deletes its answers")
}

test "a waiting reply has its author's answers, and a withdrawn one leaves none behind" {
  unpaired = "just while it's waiting"
  expect broken_by("ann", db => db.answers.remove("ann")).contains(unpaired)
  expect broken_by("ann", db => db.envelopes.remove("ann")).contains(unpaired)
  expect broken_by("ann", db => db.answers.put("ann", Private("bo", for_pay))).contains(unpaired)
  for author in ["flo", "al"] {
    expect broken_by(author, db => db.answers.put(author, Private(author, for_pay)))
      .contains(unpaired)
  }

  expect broken_by("ann", db => {
    db.envelopes.remove("ann")
    db.answers.remove("ann")
  }) == ""
}

test "a batch's totals are those of its replies" {
  miscounted = each(
    for_growth,
    Answers { ..for_pay, would_return: :maybe },
    Answers { ..for_pay, reasons: [:pay, :other] },
  )
  expect broken_by("officer", db => {
    force_batch(edit db, ["ann", "bo", "cy"])
    db.batches.put(2, batch_of(3, miscounted))
  }).contains("totals")
}

test "a batch can't count one reply twice, in place of another" {
  var mixed = sample_state()
  mixed.answers.put("cy", Private("cy", for_growth))
  for (second, is_right) in [(for_pay, true), (for_growth, false)] {
    rule = broken_by("officer", mixed, db => {
      force_batch(edit db, ["ann", "bo", "cy"])
      db.batches.put(2, unsplit([for_pay, second, for_growth]))
    })

    expect if is_right { rule == "" } else { rule.contains("totals") }
  }
}

test "a batch never changes, and takes in no latecomer" {
  who = each("officer", "admin")
  expect broken_by(who, db => db.batches.remove(1)).contains("never changes")
  expect broken_by(who, db => db.batches.put(1, batch_of(3, for_growth))).contains("never changes")
  expect broken_by(who, db => {
    _ = db.envelopes.update("ann", envelope => { envelope.batch = 1 })
    db.answers.remove("ann")
  }).contains("number of replies")
}

test "only an admin can disable someone, whose reply then isn't included" {
  since = today.start_of_day()
  expect broken_by("admin", db => db.disabled_since.put("cy", since)) == ""
  expect broken_by("officer", db => db.disabled_since.put("cy", since)).contains("only an admin")

  var without_cy = sample_state()
  without_cy.disabled_since.put("cy", since)
  expect broken_by("officer", without_cy, db => force_batch(edit db, ["ann", "bo", "cy"]))
    .contains("is disabled")
}

// ## Parts

fn part_of(department: Int?, pay: Size, growth: Size = 0) -> Part {
  Part {
    department,
    totals: tally.add_up(List.filled(pay, for_pay) + List.filled(growth, for_growth)),
  }
}

// Releases nine replies with these parts. Three name no department and three the first, and all of
// those are for pay. Three in the second are for growth, and were promised `promise`.
fn broken_by_parts(parts: [Part], promise: Minimum = 3, minimum: Minimum = 3) -> Text {
  var waiting = State { ..sample_state(), minimum }
  for author in ["f", "g", "h"] {
    force_reply(edit waiting, author)
    waiting.answers.put(author, Private(author, Answers { ..for_pay, department: 1 }))
  }

  for author in ["i", "j", "k"] {
    force_reply(edit waiting, author, promised_minimum: promise)
    waiting.answers.put(author, Private(author, Answers { ..for_growth, department: 2 }))
  }

  broken_by("officer", waiting, db => {
    force_batch(edit db, ["ann", "bo", "cy", "f", "g", "h", "i", "j", "k"])
    db.batches.put(2, Batch {
      released_on: today,
      totals: part_of(none, 6, growth: 3).totals,
      parts,
    })
  })
}

test "a part meets today's minimum, and the promise of each reply in it" {
  apart = [part_of(1, 3), part_of(2, 0, growth: 3), part_of(none, 3)]
  expect broken_by_parts(apart) == ""
  expect broken_by_parts(apart, minimum: 4).contains("a part meets")
  expect broken_by_parts(apart, promise: 4).contains("a part meets")

  joined = [part_of(1, 3), part_of(none, 3, growth: 3)]
  expect broken_by_parts(joined, promise: 6) == ""
  expect broken_by_parts(joined, promise: 7).contains("a part meets")
}

test "a new batch's parts leave nothing over, and count nothing twice" {
  expect broken_by_parts([]).contains("add up")
  expect broken_by_parts([part_of(1, 3), part_of(2, 0, growth: 3)]).contains("add up")
  expect broken_by_parts([part_of(1, 3), part_of(none, 6, growth: 3)]).contains("add up")
  expect broken_by_parts([part_of(1, 3), part_of(none, 6)]).contains("add up")
}

test "a reply is counted in its own department's part if there is one, and in no other's" {
  expect broken_by_parts([part_of(2, 3), part_of(none, 3, growth: 3)]).contains("in one part")
  expect broken_by_parts([part_of(1, 6), part_of(2, 0, growth: 3)]).contains("in one part")
  expect broken_by_parts([part_of(1, 3), part_of(1, 3), part_of(2, 0, growth: 3)])
    .contains("in one part")
}

test "a batch can't be split again" {
  expect broken_by("officer", db => {
    _ = db.batches.update(1, batch => { batch.parts = [part_of(1, 3)] })
  }).contains("never changes")
}
