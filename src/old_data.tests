// Starts the server on the rows that each earlier version saved.
import test_tabs { css }
import time { Date }
import server/private_rows { Private }
import server/rules
import server/saved_state
import server/scenarios
import server/store
import ../share/questions { Reason, Reasons, WouldReturn }
import ../share/totals { Totals }
import ./batches
import ./departments
import ./helpers {
  add_departments, add_replies, leaver, march, officer, parts_seen, progress, release_next,
  rename_to, reply_of, sales, send_reply, signed_in,
}
import ./main
import ./state { Envelope }
import ./tally

with scenarios

// Saves the rows with an earlier version's types, and runs the scene on today's server.
fn play_on<Earlier: saved_state.Stored>(add_rows: pure fn(edit Earlier), scene: fn()) {
  scenarios.run(
    () => {
      save(add_rows) catch _ { panic("the earlier version's rows couldn't be saved") }
      main.main()
    },
    settings: main.scene_settings(),
    scene,
  )
}

fn save<Earlier: saved_state.Stored>(add_rows: pure fn(edit Earlier)) {
  database = saved_state.Database<Earlier>.new()
  with saved_state.Store = database.open(saved_state.Options {}) {
    database.change(rules.no_caller(), (db, _) => add_rows(edit db))
  }
}

fn five_for_growth() -> Totals {
  Totals {
    replies: 5,
    reasons: Map.of([Reason.growth], it => (it, 5)),
    returns: Map.of([WouldReturn.no], it => (it, 5)),
  }
}

fn ready_envelope() -> Envelope {
  Envelope {
    earliest_date: march(1),
    time_zone: "UTC",
    opens_at: march(1).start_of_day(),
    promised_minimum: 5,
  }
}

// Puts this many replies in batch 1.
fn add_released(edit envelopes: store.Table<Text, Envelope>, count: Int) {
  for i in 0..count {
    envelopes.put("gone{i}", Envelope { ..ready_envelope(), batch: 1 })
  }
}

// ## From before there were departments

data AnswersBeforeDepartments { reasons: Reasons, would_return: WouldReturn }
data BatchBeforeDepartments { released_on: Date, totals: Totals }

type BeforeDepartments {
  envelopes: store.Table<Text, Envelope> = store.Table(),
  answers: store.Table<Text, Private<AnswersBeforeDepartments>> = store.Table(),
  batches: store.Table<Int, BatchBeforeDepartments> = store.Table(),
}

BeforeDepartments is store.Tables

BeforeDepartments is saved_state.Stored {
  fn rules(_before: BeforeDepartments, _after: BeforeDepartments, edit _tx: saved_state.Tx) {}
}

// Five replies are in batch 1, and five are waiting.
fn rows_before_departments(edit db: BeforeDepartments) {
  db.batches.put(1, BatchBeforeDepartments { released_on: march(1), totals: five_for_growth() })
  add_released(edit db.envelopes, 5)
  for i in 0..5 {
    db.envelopes.put("held{i}", ready_envelope())
    db.answers.put("held{i}", Private("held{i}", AnswersBeforeDepartments {
      reasons: [:work],
      would_return: :no,
    }))
  }
}

test "a batch with no parts is all everyone else, and so are the replies that were waiting"
    with test_tabs {
  play_on(rows_before_departments, () => {
    olga = officer("olga")
    expect olga.send(Server.batches.released())[0].totals == five_for_growth()
    expect leaver("ann").open_tab("/").count(css("fieldset")) == 3
    _ = add_departments(["Sales"])
    add_replies(5, reply_of(department: sales))
    _ = release_next(olga)
    expect parts_seen(olga) == ["Everyone else 5", "Sales 5, Everyone else 5"]

    tab = olga.open_tab("/batches")
    tab.click("Download by department")
    expect tab.downloads()[0].text().lines()[1..] == [
      "Everyone else,1,2027-03-01,5,0,5,0,0,0,0,0,0,0,0,0,0,0,0,5",
      "Sales,2,2027-03-01,5,5,0,0,0,0,0,0,0,0,0,0,0,5,0,0",
      "Everyone else,2,2027-03-01,5,0,0,0,0,0,0,0,0,5,0,0,0,0,0,5",
    ]
  })
}

// ## From before a department could be renamed

data DepartmentBeforeRenames { name: Text, is_open: Bool }
data PartBeforeRenames { department: Int?, totals: Totals }
data BatchBeforeRenames { released_on: Date, totals: Totals, parts: List<PartBeforeRenames> }

type BeforeRenames {
  envelopes: store.Table<Text, Envelope> = store.Table(),
  batches: store.Table<Int, BatchBeforeRenames> = store.Table(),
  departments: store.Table<Int, DepartmentBeforeRenames> = store.Table(),
}

BeforeRenames is store.Tables

BeforeRenames is saved_state.Stored {
  fn rules(_before: BeforeRenames, _after: BeforeRenames, edit _tx: saved_state.Tx) {}
}

// Five replies in Slaes are in batch 1.
fn rows_before_renames(edit db: BeforeRenames) {
  db.departments.put(sales, DepartmentBeforeRenames { name: "Slaes", is_open: true })
  parts: List<PartBeforeRenames> = [
    PartBeforeRenames { department: sales, totals: five_for_growth() },
  ]
  db.batches.put(1, BatchBeforeRenames { released_on: march(1), totals: five_for_growth(), parts })
  add_released(edit db.envelopes, 5)
}

test "a part that was saved without a name keeps the one that it was shown with" {
  play_on(rows_before_renames, () => {
    (admin, olga) = (signed_in("admin"), officer("olga"))
    expect parts_seen(olga) == ["Slaes 5"]
    for name in ["Retail", "Sales"] { rename_to(admin, sales, name) }
    add_replies(5, reply_of(department: sales))
    _ = release_next(olga)
    expect parts_seen(olga) == ["Slaes 5", "Sales 5"]
  })
}

// ## From before names that look alike were refused

type BeforeStrictNames {
  envelopes: store.Table<Text, Envelope> = store.Table(),
  batches: store.Table<Int, state.Batch> = store.Table(),
  departments: store.Table<Int, state.Department> = store.Table(),
}

BeforeStrictNames is store.Tables

BeforeStrictNames is saved_state.Stored {
  fn rules(_before: BeforeStrictNames, _after: BeforeStrictNames, edit _tx: saved_state.Tx) {}
}

const lookalikes: List<Text> = ["Customer Care", "Customer  Care", "Everyone  else"]

// Five replies in each are in batch 1.
fn rows_before_strict_names(edit db: BeforeStrictNames) {
  var parts = List<state.Part>()
  for i, name in lookalikes {
    db.departments.put(i + 1, state.Department { name, is_open: true })
    parts.push(state.Part { department: i + 1, totals: five_for_growth(), name })
  }

  totals = tally.add_up(List.filled(15, state.Answers { reasons: [:growth], would_return: :no }))
  db.batches.put(1, state.Batch { released_on: march(1), totals, parts })
  add_released(edit db.envelopes, 15)
}

test "saved names that now clash stay usable, and their batch reads as it did" {
  play_on(rows_before_strict_names, () => {
    (admin, olga) = (signed_in("admin"), officer("olga"))
    batch = olga.send(Server.batches.released())
    expect parts_seen(olga) == ["Customer Care 5, Customer  Care 5, Everyone  else 5"]
    listed = admin.send(Server.departments.list())
    for department in listed {
      (author, reply) = (leaver("a{department.number}"), reply_of(department: department.number))
      send_reply(author, reply)
      expect progress(author) == :held(reply, true)
      for is_open in [false, true] {
        admin.send(Server.departments.set_open(department.number, is_open))
      }

      rename_to(admin, department.number, department.name)
    }

    expect admin.send(Server.departments.list()) == listed
    admin.send(Server.departments.add("Finance"))
    expect rename_to(admin, 2, "customer care") fails e and e.message.contains("already")
    rename_to(admin, 2, "Support")
    expect admin.send(Server.departments.list()).map(it => it.name)
      == ["Customer Care", "Support", "Everyone  else", "Finance"]
    expect olga.send(Server.batches.released()) == batch
  })
}
