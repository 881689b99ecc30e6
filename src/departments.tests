import test_tabs { css }
import server/scenarios
import ./helpers {
  add_departments, delays, leaver, legal, naming_shown, officer, race, sales, signed_in,
}
import ./main { play }

with scenarios

test "a name is trimmed, and has 1 to 40 characters" {
  play(() => {
    admin = add_departments([" X\u{a0}", "  {"é".repeat(40)}  "])
    for name in ["", " \t\u{3000}", "x".repeat(41)] {
      expect admin.send(Server.departments.add(name)) fails e and e.message.contains("1 to 40")
    }

    expect admin.send(Server.departments.list()).map(it => it.name) == ["X", "é".repeat(40)]
  })
}

test "ignoring case, a name differs from every other, open or closed, and from the app's own" {
  play(() => {
    admin = add_departments(["Sales", "Études", "Legal"])
    admin.send(Server.departments.set_open(legal, false))
    for name in [" legal ", "SALES", "études", "E\u{301}tudes"] {
      expect admin.send(Server.departments.add(name)) fails e and e.message.contains("already")
    }

    for name in ["everyone else", " RATHER NOT SAY"] {
      expect admin.send(Server.departments.add(name)) fails e and e.message.contains("app uses")
    }

    expect admin.send(Server.departments.list()).map(it => it.is_open) == [true, true, false]
  })
}

test "only an admin can list, add or close departments" {
  play(() => {
    admin = add_departments()
    expect admin.send(Server.departments.set_open(4, false)) fails e and e.kind is :not_found
    for other in [officer("olga"), leaver("ann")] {
      expect other.send(Server.departments.list()) fails e and e.kind is :forbidden
      expect other.send(Server.departments.add("Mine")) fails e and e.kind is :forbidden
      expect other.send(Server.departments.set_open(sales, false)) fails e and e.kind is :forbidden
    }
  })
}

test "a name that's added twice at once makes one department" {
  set_time_limit(5m)
  delay = each(delays)
  play(() => {
    admin = signed_in("admin")
    racing = ["Sales", "sales"].map(name => admin.new_call(Server.departments.add(name)))
    expect race(racing, delay).count(it => it.status() < 300) == 1
    expect admin.send(Server.departments.list()).size == 1
  })
}

test "an admin adds departments, closes one and reopens it" with test_tabs {
  play(() => {
    tab = signed_in("admin").open_tab("/")
    tab.click("Departments")
    expect tab.is_visible("There are no departments yet.")
    for name in ["Sales", "Legal", " legal "] {
      tab.type("New department", name)
      tab.click("Add")
    }

    expect tab.is_visible("There's already a department with that name.")
    tab.click("Close Sales")
    expect tab.is_visible("Sales has been closed.")
    expect tab.texts(css("tbody tr")) == ["Sales Closed Rename Reopen", "Legal Open Rename Close"]
    tab.click("Reopen Sales")
    expect tab.texts(css("tbody tr")) == ["Sales Open Rename Close", "Legal Open Rename Close"]
  })
}

// ## Names that look alike

test "a name that looks like another is refused beside its field, new or as a rename"
    with test_tabs {
  set_time_limit(2m)
  play(() => {
    admin = add_departments(["Sales", "Engineering", "Legal", "Customer Care"])
    (adding, renaming) = (admin.open_tab("/departments"), admin.open_tab("/departments"))
    renaming.click("Rename Legal")
    for (name, why) in [
      ("Customer  Care", "already a department"),
      ("customer\u{a0}care", "already a department"),
      ("customer\tcare", "already a department"),
      ("Customer \u{200b} Care", "already a department"),
      ("Sales\u{200b}", "already a department"),
      ("S\u{ad}ales", "already a department"),
      ("S\u{0}ales", "already a department"),
      ("Everyone  else", "app uses"),
      ("Rather\u{a0}not\u{a0}say", "app uses"),
      ("\u{200b}", "1 to 40"),
    ] {
      for (tab, field, button) in [(adding, "New department", "Add"), (renaming, "Name", "Save")] {
        tab.type(field, "")
        tab.paste(field, name)
        tab.click(button)
        expect tab.texts(css("label + .field-error")) is [shown] and shown.contains(why)
      }
    }

    for name in ["CustomerCare", "Re\u{200c}search"] { admin.send(Server.departments.add(name)) }
    expect admin.send(Server.departments.add("Research")) fails e and e.message.contains("already")
    expect admin.send(Server.departments.list()).map(it => it.name)
      == ["Sales", "Engineering", "Legal", "Customer Care", "CustomerCare", "Re\u{200c}search"]
  })
}

// A name is drawn as these, so what a reader would see is known without asking the code.
table Piece        | typed: Str | seen: Str {
  letter           | "a"        | "a"
  capital          | "A"        | "a"
  space            | " "        | " "
  no_break_space   | "\u{a0}"   | " "
  line_break       | "\n"       | " "
  control          | "\u{1f}"   | ""
  zero_width_space | "\u{200b}" | ""
  byte_order_mark  | "\u{feff}" | ""
}

type Pieces = List<Piece> where it.size <= 5
type Attempts = List<(Bool, Pieces)> where it.size <= 12

test "a name is accepted just when it shows something that no other department's does" (
  attempts: Attempts,
) {
  set_time_limit(5m)
  play(() => {
    admin = add_departments(["a a", "aa", "Legal"])
    var shown: List<Text> = ["a a", "aa", "legal"]
    for (is_new, pieces) in attempts {
      typed = pieces.map(it => it.typed).join("")
      seen = pieces.map(it => it.seen).join("").words().list().join(" ")
      place = if is_new { shown.size } else { legal - 1 }
      reply = if is_new {
        admin.post_call(Server.departments.add(typed))
      } else {
        admin.post_call(Server.departments.rename(naming_shown(admin, legal), typed))
      }

      is_free = not seen.is_empty() and (shown.find(seen) else place) == place
      expect reply.status() == if is_free { 200 } else { 400 }
      if not is_free { continue }
      if is_new { shown.push(seen) } else { shown[place] = seen }
      expect admin.send(Server.departments.list())[place].name == unicode.trim(typed)
    }
  })
}
