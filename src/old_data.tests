// Starts the server on stores that were saved with earlier types, first those from before there
// were departments.
import test_tabs { css }
import time { Date }
import server/private_rows { Private }
import server/rules
import server/saved_state
import server/scenarios
import server/store
import ../share/questions { Reason, Reasons, WouldReturn }
import ../share/totals { Totals }
import ./account { signed_in }
import ./batches { release_next }
import ./departments { add_departments, rename_to, sales }
import ./main
import ./parts { parts_seen, several }
import ./people { leaver, officer }
import ./replies { march, progress, reply_of, send_reply }
import ./state { Envelope }
import ./tally

data OldAnswers { reasons: Reasons, would_return: WouldReturn }
data OldBatch { released_on: Date, totals: Totals }

type OldState {
  envelopes: store.Table<Text, Envelope> = store.Table(),
  answers: store.Table<Text, Private<OldAnswers>> = store.Table(),
  batches: store.Table<Int, OldBatch> = store.Table(),
}

OldState is store.Tables

OldState is saved_state.Stored {
  fn rules(_before: OldState, _after: OldState, edit _tx: saved_state.Tx) {}
}

const old_database = saved_state.Database<OldState>.new()

fn old_totals() -> Totals {
  Totals {
    replies: 5,
    reasons: Map.of([Reason.growth], it => (it, 5)),
    returns: Map.of([WouldReturn.no], it => (it, 5)),
  }
}

fn old_envelope() -> Envelope {
  Envelope {
    earliest_date: march(1),
    time_zone: "UTC",
    opens_at: march(1).start_of_day(),
    promised_minimum: 5,
  }
}

// Five replies are in batch 1, and five are waiting.
fn add_old_rows(edit db: OldState) {
  sealed = old_envelope()
  db.batches.put(1, OldBatch { released_on: march(1), totals: old_totals() })
  for i in 0..5 {
    db.envelopes.put("gone{i}", Envelope { ..sealed, batch: 1 })
    db.envelopes.put("held{i}", sealed)
    db.answers.put("held{i}", Private("held{i}", OldAnswers {
      reasons: [:work],
      would_return: :no,
    }))
  }
}

fn save_old_store() {
  with saved_state.Store = old_database.open(saved_state.Options {}) {
    old_database.change(rules.no_caller(), (db, _) => add_old_rows(edit db))
  }
}

fn main_on_old_rows() -> u8 {
  save_old_store() catch _ { panic("the old rows couldn't be saved") }
  main.main()
}

test "an old batch is all everyone else, and so are old replies" with scenarios, test_tabs {
  scenarios.run(main_on_old_rows, settings: main.scene_settings(), () => {
    olga = officer("olga")
    expect olga.send(Server.batches.released())[0].totals == old_totals()
    expect leaver("ann").open_tab("/").count(css("fieldset")) == 3
    _ = add_departments(["Sales"])
    _ = (several(5, "a", reply_of(department: sales)), release_next(olga))
    expect parts_seen(olga) == ["Everyone else 5", "Sales 5, Everyone else 5"]

    tab = olga.open_tab("/batches")
    tab.click("Download by department")
    expect tab.downloads()[0].text().lines()[1..] == [
      "Everyone else,1,2027-03-01,5,0,5,0,0,0,0,0,0,0,0,0,0,0,0,5",
      "Sales,2,2027-03-01,5,5,0,0,0,0,0,0,0,0,0,0,0,5,0,0",
      "Everyone else,2,2027-03-01,5,0,0,0,0,0,0,0,0,5,0,0,0,0,0,5",
    ]
  })
}

// ## From before a department could be renamed

data FixedDepartment { name: Text, is_open: Bool }
data NamelessPart { department: Int?, totals: Totals }
data SplitBatch { released_on: Date, totals: Totals, parts: List<NamelessPart> }

type SplitState {
  envelopes: store.Table<Text, Envelope> = store.Table(),
  batches: store.Table<Int, SplitBatch> = store.Table(),
  departments: store.Table<Int, FixedDepartment> = store.Table(),
}

SplitState is store.Tables

SplitState is saved_state.Stored {
  fn rules(_before: SplitState, _after: SplitState, edit _tx: saved_state.Tx) {}
}

const split_database = saved_state.Database<SplitState>.new()

// Five replies in Slaes are in batch 1.
fn add_split_rows(edit db: SplitState) {
  db.departments.put(sales, FixedDepartment { name: "Slaes", is_open: true })
  parts: List<NamelessPart> = [NamelessPart { department: sales, totals: old_totals() }]
  db.batches.put(1, SplitBatch { released_on: march(1), totals: old_totals(), parts })
  for i in 0..5 {
    db.envelopes.put("gone{i}", Envelope { ..old_envelope(), batch: 1 })
  }
}

fn save_split_store() {
  with saved_state.Store = split_database.open(saved_state.Options {}) {
    split_database.change(rules.no_caller(), (db, _) => add_split_rows(edit db))
  }
}

fn main_on_split_rows() -> u8 {
  save_split_store() catch _ { panic("the old rows couldn't be saved") }
  main.main()
}

test "a part that was saved without a name keeps the one that it was shown with" with scenarios {
  scenarios.run(main_on_split_rows, settings: main.scene_settings(), () => {
    (admin, olga) = (signed_in("admin"), officer("olga"))
    expect parts_seen(olga) == ["Slaes 5"]
    for name in ["Retail", "Sales"] { rename_to(admin, sales, name) }
    _ = (several(5, "a", reply_of(department: sales)), release_next(olga))
    expect parts_seen(olga) == ["Slaes 5", "Sales 5"]
  })
}

// ## From before names that look alike were refused

type LookalikeState {
  envelopes: store.Table<Text, Envelope> = store.Table(),
  batches: store.Table<Int, state.Batch> = store.Table(),
  departments: store.Table<Int, state.Department> = store.Table(),
}

LookalikeState is store.Tables

LookalikeState is saved_state.Stored {
  fn rules(_before: LookalikeState, _after: LookalikeState, edit _tx: saved_state.Tx) {}
}

const lookalike_database = saved_state.Database<LookalikeState>.new()
const lookalikes: List<Text> = ["Customer Care", "Customer  Care", "Everyone  else"]

// Five replies in each are in batch 1.
fn add_lookalike_rows(edit db: LookalikeState) {
  var parts = List<state.Part>()
  for i, name in lookalikes {
    db.departments.put(i + 1, state.Department { name, is_open: true })
    parts.push(state.Part { department: i + 1, totals: old_totals(), name })
  }

  totals = tally.add_up(List.filled(15, state.Answers { reasons: [:growth], would_return: :no }))
  db.batches.put(1, state.Batch { released_on: march(1), totals, parts })
  for i in 0..15 {
    db.envelopes.put("gone{i}", Envelope { ..old_envelope(), batch: 1 })
  }
}

fn save_lookalike_store() {
  with saved_state.Store = lookalike_database.open(saved_state.Options {}) {
    lookalike_database.change(rules.no_caller(), (db, _) => add_lookalike_rows(edit db))
  }
}

fn main_on_lookalike_rows() -> u8 {
  save_lookalike_store() catch _ { panic("the old rows couldn't be saved") }
  main.main()
}

test "saved names that now clash stay usable, and their batch reads as it did" with scenarios {
  scenarios.run(main_on_lookalike_rows, settings: main.scene_settings(), () => {
    (admin, olga) = (signed_in("admin"), officer("olga"))
    batch = olga.send(Server.batches.released())
    expect parts_seen(olga) == ["Customer Care 5, Customer  Care 5, Everyone  else 5"]
    listed = admin.send(Server.departments.list())
    for department in listed {
      (author, reply) = (leaver("a{department.number}"), reply_of(department: department.number))
      send_reply(author, reply)
      expect progress(author) == :held(reply, true)
      for is_open in [false, true] {
        admin.send(Server.departments.set_open(department.number, is_open))
      }

      rename_to(admin, department.number, department.name)
    }

    expect admin.send(Server.departments.list()) == listed
    admin.send(Server.departments.add("Finance"))
    expect rename_to(admin, 2, "customer care") fails e and e.message.contains("already")
    rename_to(admin, 2, "Support")
    expect admin.send(Server.departments.list()).map(it => it.name)
      == ["Customer Care", "Support", "Everyone  else", "Finance"]
    expect olga.send(Server.batches.released()) == batch
  })
}
