import test_tabs { BrowserTab, css }
import server/scenarios
import ./helpers {
  add_departments, delays, leaver, legal, naming_shown, officer, race, sales, signed_in,
}
import ./main { play }

with scenarios

test "only an admin can list, add or close departments" {
  play(() => {
    admin = add_departments()
    expect admin.send(Server.departments.set_open(4, false)) fails e and e.kind is :not_found
    for other in [officer("olga"), leaver("ann")] {
      expect other.send(Server.departments.list()) fails e and e.kind is :forbidden
      expect other.send(Server.departments.add("Mine")) fails e and e.kind is :forbidden
      expect other.send(Server.departments.set_open(sales, false)) fails e and e.kind is :forbidden
    }
  })
}

test "a name that's added twice at once makes one department" {
  set_time_limit(5m)
  delay = each(delays)
  play(() => {
    admin = signed_in("admin")
    racing = ["Sales", "sales"].map(name => admin.new_call(Server.departments.add(name)))
    expect race(racing, delay).count(it => it.status() < 300) == 1
    expect admin.send(Server.departments.list()).size == 1
  })
}

test "an admin adds departments, closes one and reopens it" with test_tabs {
  play(() => {
    tab = signed_in("admin").open_tab("/")
    tab.click("Departments")
    expect tab.is_visible("There are no departments yet.")
    for name in ["Sales", "Legal", " legal "] {
      tab.type("New department", name)
      tab.click("Add")
    }

    expect tab.is_visible("There's already a department with that name.")
    tab.click("Close Sales")
    expect tab.is_visible("Sales has been closed.")
    expect tab.texts(css("tbody tr")) == ["Sales Closed Rename Reopen", "Legal Open Rename Close"]
    tab.click("Reopen Sales")
    expect tab.texts(css("tbody tr")) == ["Sales Open Rename Close", "Legal Open Rename Close"]
  })
}

// ## Which names are allowed

test "a name is saved as typed, apart from trimming, and may have 1 to 40 characters" {
  play(() => {
    admin = add_departments([
      " X\u{a0}",
      "  {"é".repeat(40)}  ",
      "Customer Care",
      "CustomerCare",
      "Re\u{200c}search",
    ])
    expect admin.send(Server.departments.list()).map(it => it.name)
      == ["X", "é".repeat(40), "Customer Care", "CustomerCare", "Re\u{200c}search"]
  })
}

const in_use: List<Str> = [
  "Sales",
  "Engineering",
  "Legal",
  "Customer Care",
  "Études",
  "Re\u{200c}search",
]

// Each refusal, and names that get it while those are in use.
const refused_names: List<(Str, List<Text>)> = [
  ("1 to 40", ["", "  ", " \t\u{3000}", "\u{200b}", "x".repeat(41)]),
  (
    "app uses",
    [
      "everyone else",
      "Everyone  else",
      "RATHER NOT SAY",
      " RATHER NOT SAY",
      "Rather\u{a0}not\u{a0}say",
    ],
  ),
  (
    "already a department",
    [
      " legal ",
      "SALES",
      "études",
      "E\u{301}tudes",
      "Research",
      "Customer  Care",
      "customer\u{a0}care",
      "customer\tcare",
      "Customer \u{200b} Care",
      "Sales\u{200b}",
      "S\u{ad}ales",
      "S\u{0}ales",
    ],
  ),
]

fn is_refused(tab: BrowserTab, field: Str, button: Str, name: Str, why: Str) -> Bool {
  tab.type(field, "")
  if not name.is_empty() { tab.paste(field, name) }
  tab.click(button)
  tab.texts(css("label + .field-error")) is [shown]
    and shown.contains(why)
    and tab.value(field) == name
}

test "a name that's refused, new or as a rename, stays in its field with the reason beside it"
    with test_tabs {
  set_time_limit(2m)
  play(() => {
    admin = add_departments(in_use)
    admin.send(Server.departments.set_open(legal, false))
    (adding, renaming) = (admin.open_tab("/departments"), admin.open_tab("/departments"))
    renaming.click("Rename Engineering")
    for (why, names) in refused_names {
      for name in names {
        expect admin.send(Server.departments.add(name)) fails e and e.message.contains(why)
        expect is_refused(renaming, "Name", "Save", name, why)
        why_not_added = if name.is_empty() { "This is required." } else { why }
        expect is_refused(adding, "New department", "Add", name, why_not_added)
      }
    }

    listed = admin.send(Server.departments.list())
    expect listed.map(it => it.name) == in_use.map(it => Text(it))
    expect listed.filter(it => not it.is_open).map(it => it.number) == [legal]
  })
}

// A name is drawn as these, so what a reader would see is known without asking the code.
table Piece        | typed: Str | seen: Str {
  letter           | "a"        | "a"
  capital          | "A"        | "a"
  space            | " "        | " "
  no_break_space   | "\u{a0}"   | " "
  line_break       | "\n"       | " "
  control          | "\u{1f}"   | ""
  zero_width_space | "\u{200b}" | ""
  byte_order_mark  | "\u{feff}" | ""
}

type Pieces = List<Piece> where it.size <= 5
type Attempts = List<(Bool, Pieces)> where it.size <= 12

test "a name is accepted just when it shows something that no other department's does" (
  attempts: Attempts,
) {
  set_time_limit(5m)
  play(() => {
    admin = add_departments(["a a", "aa", "Legal"])
    var shown: List<Text> = ["a a", "aa", "legal"]
    for (is_new, pieces) in attempts {
      typed = pieces.map(it => it.typed).join("")
      seen = pieces.map(it => it.seen).join("").words().list().join(" ")
      place = if is_new { shown.size } else { legal - 1 }
      reply = if is_new {
        admin.post_call(Server.departments.add(typed))
      } else {
        admin.post_call(Server.departments.rename(naming_shown(admin, legal), typed))
      }

      is_free = not seen.is_empty() and (shown.find(seen) else place) == place
      expect reply.status() == if is_free { 200 } else { 400 }
      if not is_free { continue }
      if is_new { shown.push(seen) } else { shown[place] = seen }
      expect admin.send(Server.departments.list())[place].name == unicode.trim(typed)
    }
  })
}
