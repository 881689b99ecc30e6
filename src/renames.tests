// Renaming a department. The minimum is five.
import calls { Seen }
import test_tabs { css }
import server/scenarios { TestClient, anonymous, kill, start }
import ./batches { release_next, replied }
import ./departments { Naming, add_departments, engineering, legal, naming_shown, rename_to, sales }
import ./main { play }
import ./parts { mixed_batch, parts_seen, several }
import ./people { invited, leaver, officer }
import ./picks { offered_to }
import ./races { delays, race }
import ./replies { progress, reply_of }
import ./account { signed_in }

with scenarios

pub fn with_a_typo() -> TestClient { add_departments(["Slaes", "Engineering", "Legal"]) }

pub fn names_listed(admin: TestClient) -> List<Text> {
  admin.send(Server.departments.list()).map(it => it.name)
}

test "a new name is trimmed, keeps its place, lasts, and is the next batch's" with test_tabs {
  play(() => {
    (admin, olga, ann) = (with_a_typo(), officer("olga"), leaver("ann"))
    rename_to(admin, sales, " Sales ")
    for _ in 0..2 {
      expect names_listed(admin) == ["Sales", "Engineering", "Legal"]
      expect ann.open_tab("/").texts(css("fieldset[name=department] label"))
        == ["Sales", "Engineering", "Legal", "Rather not say"]
      kill()
      start([])
    }

    _ = (several(5, "a", reply_of(department: sales)), release_next(olga))
    tab = olga.open_tab("/batches/1")
    expect tab.texts(css(".sizes .line")) == ["Sales 100% 5 of 5"]
    tab.visit("/by-department")
    expect tab.texts(css("option")) == ["Sales"]
    tab.visit("/batches")
    tab.click("Download by department")
    expect tab.downloads()[0].text().lines()[1..]
      == ["Sales,1,2027-03-01,5,5,0,0,0,0,0,0,0,0,0,0,0,5,0,0"]
  })
}

test "saving the same name changes nothing, so it doesn't stop another admin's rename" {
  play(() => {
    admin = with_a_typo()
    (before, began) = (admin.send(Server.departments.list()), naming_shown(admin, sales))
    rename_to(admin, sales, " Slaes ")
    expect admin.send(Server.departments.list()) == before
    admin.send(Server.departments.rename(began, "Sales"))
  })
}

test "a closed department stays closed, and reopens under its new name" {
  play(() => {
    (admin, ann) = (with_a_typo(), leaver("ann"))
    admin.send(Server.departments.set_open(legal, false))
    rename_to(admin, legal, "Compliance")
    expect admin.send(Server.departments.list()).map(it => it.is_open) == [true, true, false]
    expect offered_to(ann) == ["Slaes", "Engineering"]
    admin.send(Server.departments.set_open(legal, true))
    expect offered_to(ann) == ["Slaes", "Engineering", "Compliance"]
  })
}

test "a tie still goes by the order added" {
  play(() => {
    (admin, olga) = (with_a_typo(), officer("olga"))
    rename_to(admin, sales, "Wholesale")
    _ = several(5, "a", reply_of(department: sales))
    _ = several(5, "b", reply_of(department: engineering))
    _ = (several(1, "c", reply_of()), release_next(olga))
    expect parts_seen(olga) == ["Wholesale 5, Everyone else 6"]
  })
}

test "the old name is free for another department" {
  play(() => {
    (admin, olga) = (with_a_typo(), officer("olga"))
    rename_to(admin, legal, "Compliance")
    admin.send(Server.departments.add("Legal"))
    expect names_listed(admin) == ["Slaes", "Engineering", "Compliance", "Legal"]
    _ = several(5, "a", reply_of(department: 4))
    _ = (several(5, "b", reply_of(department: legal)), release_next(olga))
    expect parts_seen(olga) == ["Compliance 5, Legal 5"]
  })
}

test "a waiting reply stays with its department, and not with the name" with test_tabs {
  play(() => {
    (admin, olga) = (with_a_typo(), officer("olga"))
    ann = copy several(3, "a", reply_of(department: legal))[0]
    rename_to(admin, legal, "Compliance")
    admin.send(Server.departments.add("Legal"))
    expect progress(ann) == :held(reply_of(department: legal), true)
    expect ann.open_tab("/").texts(css(".answer")).last() == "Compliance"
    _ = (several(2, "b", reply_of(department: legal)), release_next(olga))
    expect parts_seen(olga) == ["Compliance 5"]
  })
}

// The text of batch 1's report, and of the second spreadsheet.
fn report_and_sheet(olga: TestClient) -> (Text, Text) {
  tab = olga.open_tab("/batches/1")
  report = tab.screen()
  tab.visit("/batches")
  tab.click("Download by department")
  (report, tab.downloads()[0].text())
}

test "a released batch never changes, even if two of its departments swap names" with test_tabs {
  play(() => {
    (olga, admin) = (mixed_batch(), signed_in("admin"))
    before = report_and_sheet(olga)
    for (number, name) in [(sales, "X"), (engineering, "Sales"), (sales, "Engineering")] {
      rename_to(admin, number, name)
    }

    expect report_and_sheet(olga) == before
    _ = (several(5, "f", reply_of(department: sales)), release_next(olga))
    rename_to(admin, sales, "Retail")
    kill()
    start([])
    expect parts_seen(olga) == ["Sales 6, Engineering 5, Everyone else 5", "Engineering 5"]
  })
}

test "a rename is refused after another, even one that was undone, but not after a close" {
  play(() => {
    admin = with_a_typo()
    (from_slaes, from_legal) = (naming_shown(admin, sales), naming_shown(admin, legal))
    for name in ["Sales", "Slaes"] {
      rename_to(admin, sales, name)
      expect admin.send(Server.departments.rename(from_slaes, "Retail")) fails e
        and e.message.contains("now “{name}”")
    }

    admin.send(Server.departments.set_open(legal, false))
    admin.send(Server.departments.rename(from_legal, "Compliance"))
    expect names_listed(admin) == ["Slaes", "Engineering", "Compliance"]
    expect not admin.send(Server.departments.list())[2].is_open
  })
}

test "of two calls at once for one name or one department, exactly one succeeds" {
  set_time_limit(5m)
  (rival, delay) = (each(0..3), each(delays))
  play(() => {
    (admin, (bea, _)) = (with_a_typo(), invited("bea", :admin))
    began = naming_shown(admin, engineering)
    rivals_call = match rival {
      0 => bea.new_call(Server.departments.add("Product"))
      1 => bea.new_call(Server.departments.rename(naming_shown(bea, legal), "product"))
      else => bea.new_call(Server.departments.rename(began, "Research"))
    }

    racing = [admin.new_call(Server.departments.rename(began, "Product")), rivals_call]
    worked = race(racing, delay).map(it => it.status() < 300)
    if_rival_won = ["Engineering, Legal, Product", "Engineering, product", "Research, Legal"][rival]
    expect worked[0] != worked[1]
    expect names_listed(admin)[1..].join(", ")
      == if worked[0] { "Product, Legal" } else { if_rival_won }
  })
}

test "only an admin can rename, and only a department that exists" {
  play(() => {
    admin = with_a_typo()
    (before, began) = (admin.send(Server.departments.list()), naming_shown(admin, sales))
    for other in [officer("olga"), leaver("ann")] {
      expect other.send(Server.departments.rename(began, "Sales")) fails e and e.kind is :forbidden
    }

    expect anonymous().send(Server.departments.rename(began, "Sales")) fails e
      and e.kind is :signed_out
    for number in [-1, 0, 4] {
      missing = Seen.of(Naming { number, times_renamed: 0 })
      expect admin.send(Server.departments.rename(missing, "Sales")) fails e
        and e.kind is :not_found
    }

    expect admin.send(Server.departments.list()) == before
  })
}
