// Renaming a department. The minimum is five.
import calls { Seen }
import test_tabs { BrowserTab, css }
import server/scenarios { TestClient, anonymous, kill, start, wait }
import ./departments { Naming }
import ./helpers {
  add_departments, add_replies, delays, engineering, invited, leaver, legal, mixed_batch,
  naming_shown, offered_to, officer, parts_seen, progress, race, release_next, rename_to, replied,
  reply_of, sales, signed_in,
}
import ./main { play }

with scenarios

fn with_a_typo() -> TestClient { add_departments(["Slaes", "Engineering", "Legal"]) }

fn names_listed(admin: TestClient) -> List<Text> {
  admin.send(Server.departments.list()).map(it => it.name)
}

test "a new name is trimmed, keeps its place, lasts, and is the next batch's" with test_tabs {
  play(() => {
    (admin, olga, ann) = (with_a_typo(), officer("olga"), leaver("ann"))
    rename_to(admin, sales, " Sales ")
    for _ in 0..2 {
      expect names_listed(admin) == ["Sales", "Engineering", "Legal"]
      expect ann.open_tab("/").texts(css("fieldset[name=department] label"))
        == ["Sales", "Engineering", "Legal", "Rather not say"]
      kill()
      start([])
    }

    add_replies(5, reply_of(department: sales))
    _ = release_next(olga)
    tab = olga.open_tab("/batches/1")
    expect tab.texts(css(".sizes .line")) == ["Sales 100% 5 of 5"]
    tab.visit("/by-department")
    expect tab.texts(css("option")) == ["Sales"]
    tab.visit("/batches")
    tab.click("Download by department")
    expect tab.downloads()[0].text().lines()[1..]
      == ["Sales,1,2027-03-01,5,5,0,0,0,0,0,0,0,0,0,0,0,5,0,0"]
  })
}

test "saving the same name changes nothing, so it doesn't stop another admin's rename" {
  play(() => {
    admin = with_a_typo()
    (before, began) = (admin.send(Server.departments.list()), naming_shown(admin, sales))
    rename_to(admin, sales, " Slaes ")
    expect admin.send(Server.departments.list()) == before
    admin.send(Server.departments.rename(began, "Sales"))
  })
}

test "a closed department stays closed, and reopens under its new name" {
  play(() => {
    (admin, ann) = (with_a_typo(), leaver("ann"))
    admin.send(Server.departments.set_open(legal, false))
    rename_to(admin, legal, "Compliance")
    expect admin.send(Server.departments.list()).map(it => it.is_open) == [true, true, false]
    expect offered_to(ann) == ["Slaes", "Engineering"]
    admin.send(Server.departments.set_open(legal, true))
    expect offered_to(ann) == ["Slaes", "Engineering", "Compliance"]
  })
}

test "a tie still goes by the order added" {
  play(() => {
    (admin, olga) = (with_a_typo(), officer("olga"))
    rename_to(admin, sales, "Wholesale")
    add_replies(5, reply_of(department: sales))
    add_replies(5, reply_of(department: engineering))
    add_replies(1)
    _ = release_next(olga)
    expect parts_seen(olga) == ["Wholesale 5, Everyone else 6"]
  })
}

test "the old name is free for another department" {
  play(() => {
    (admin, olga) = (with_a_typo(), officer("olga"))
    rename_to(admin, legal, "Compliance")
    admin.send(Server.departments.add("Legal"))
    expect names_listed(admin) == ["Slaes", "Engineering", "Compliance", "Legal"]
    add_replies(5, reply_of(department: 4))
    add_replies(5, reply_of(department: legal))
    _ = release_next(olga)
    expect parts_seen(olga) == ["Compliance 5, Legal 5"]
  })
}

test "a waiting reply stays with its department, and not with the name" with test_tabs {
  play(() => {
    (admin, olga) = (with_a_typo(), officer("olga"))
    ann = replied("ann", reply_of(department: legal))
    add_replies(2, reply_of(department: legal))
    rename_to(admin, legal, "Compliance")
    admin.send(Server.departments.add("Legal"))
    expect progress(ann) == :held(reply_of(department: legal), true)
    expect ann.open_tab("/").texts(css(".answer")).last() == "Compliance"
    add_replies(2, reply_of(department: legal))
    _ = release_next(olga)
    expect parts_seen(olga) == ["Compliance 5"]
  })
}

// The text of batch 1's report, and of the second spreadsheet.
fn report_and_sheet(olga: TestClient) -> (Text, Text) {
  tab = olga.open_tab("/batches/1")
  report = tab.screen()
  tab.visit("/batches")
  tab.click("Download by department")
  (report, tab.downloads()[0].text())
}

test "a released batch never changes, even if two of its departments swap names" with test_tabs {
  play(() => {
    (olga, admin) = (mixed_batch(), signed_in("admin"))
    before = report_and_sheet(olga)
    for (number, name) in [(sales, "X"), (engineering, "Sales"), (sales, "Engineering")] {
      rename_to(admin, number, name)
    }

    expect report_and_sheet(olga) == before
    add_replies(5, reply_of(department: sales))
    _ = release_next(olga)
    rename_to(admin, sales, "Retail")
    kill()
    start([])
    expect parts_seen(olga) == ["Sales 6, Engineering 5, Everyone else 5", "Engineering 5"]
  })
}

test "a rename is refused after another, even one that was undone, but not after a close" {
  play(() => {
    admin = with_a_typo()
    (from_slaes, from_legal) = (naming_shown(admin, sales), naming_shown(admin, legal))
    for name in ["Sales", "Slaes"] {
      rename_to(admin, sales, name)
      expect admin.send(Server.departments.rename(from_slaes, "Retail")) fails e
        and e.message.contains("now “{name}”")
    }

    admin.send(Server.departments.set_open(legal, false))
    admin.send(Server.departments.rename(from_legal, "Compliance"))
    expect names_listed(admin) == ["Slaes", "Engineering", "Compliance"]
    expect not admin.send(Server.departments.list())[2].is_open
  })
}

test "of two calls at once for one name or one department, exactly one succeeds" {
  set_time_limit(5m)
  (rival, delay) = (each(0..3), each(delays))
  play(() => {
    (admin, (bea, _)) = (with_a_typo(), invited("bea", :admin))
    began = naming_shown(admin, engineering)
    rivals_call = match rival {
      0 => bea.new_call(Server.departments.add("Product"))
      1 => bea.new_call(Server.departments.rename(naming_shown(bea, legal), "product"))
      else => bea.new_call(Server.departments.rename(began, "Research"))
    }

    racing = [admin.new_call(Server.departments.rename(began, "Product")), rivals_call]
    worked = race(racing, delay).map(it => it.status() < 300)
    if_rival_won = ["Engineering, Legal, Product", "Engineering, product", "Research, Legal"][rival]
    expect worked[0] != worked[1]
    expect names_listed(admin)[1..].join(", ")
      == if worked[0] { "Product, Legal" } else { if_rival_won }
  })
}

test "only an admin can rename, and only a department that exists" {
  play(() => {
    admin = with_a_typo()
    (before, began) = (admin.send(Server.departments.list()), naming_shown(admin, sales))
    for other in [officer("olga"), leaver("ann")] {
      expect other.send(Server.departments.rename(began, "Sales")) fails e and e.kind is :forbidden
    }

    expect anonymous().send(Server.departments.rename(began, "Sales")) fails e
      and e.kind is :signed_out
    for number in [-1, 0, 4] {
      missing = Seen.of(Naming { number, times_renamed: 0 })
      expect admin.send(Server.departments.rename(missing, "Sales")) fails e
        and e.kind is :not_found
    }

    expect admin.send(Server.departments.list()) == before
  })
}

// ## Through the page

fn save_name(tab: BrowserTab, name: Str) {
  tab.type("Name", name)
  tab.click("Save")
}

fn beside_the_field(tab: BrowserTab) -> List<Text> { tab.texts(css("dialog label + .field-error")) }

test "the dialog opens with the present name, even after a refusal, and saves a new one"
    with test_tabs {
  play(() => {
    admin = with_a_typo()
    admin.send(Server.departments.set_open(legal, false))
    tab = admin.open_tab("/departments")
    expect tab.is_visible("It can be renamed or closed later, but not removed.")
    tab.click("Rename Engineering")
    save_name(tab, " legal ")
    expect beside_the_field(tab) is [shown] and shown.contains("already a department")
    tab.click("Cancel")
    var present = "Engineering"
    for name in [Text("Engineering"), "ENGINEERING", "é".repeat(40)] {
      tab.click("Rename {present}")
      expect tab.value("Name") == present
      save_name(tab, name)
      expect tab.count(css("dialog form")) == 0
      expect tab.texts(css("tbody tr"))
        == ["Slaes Open Rename Close", "{name} Open Rename Close", "Legal Closed Rename Reopen"]
      present = name
    }

    tab.click("Rename Legal")
    save_name(tab, "Compliance")
    expect tab.texts(css("tbody tr")).last() == "Compliance Closed Rename Reopen"
  })
}

test "the second of two admins is shown the present name, and tries again" with test_tabs {
  set_time_limit(2m)
  play(() => {
    (admin, (bea, _)) = (with_a_typo(), invited("bea", :admin))
    (first, second) = (admin.open_tab("/departments"), bea.open_tab("/departments"))
    for tab in [first, second] { tab.click("Rename Slaes") }

    // Her page may not have heard yet, or may have heard long ago.
    (types_early, pause) = each((true, 0s), (false, 0s), (true, 5s), (false, 5s), (false, 11m))
    if types_early { second.type("Name", "Retail") }
    save_name(first, "Sales")
    wait(pause)
    if not types_early { second.type("Name", "Retail") }
    second.click("Save")
    wait(5s)
    expect beside_the_field(second) is [shown] and shown.contains("now “Sales”")
    expect second.value("Name") == "Retail" and names_listed(admin)[0] == "Sales"

    second.click("Save")
    expect second.count(css("dialog form")) == 0 and names_listed(admin)[0] == "Retail"
  })
}

test "a rename that's overtaken on its way is refused, and can be saved again" with test_tabs {
  play(() => {
    admin = with_a_typo()
    tab = invited("bea", :admin).0.open_tab("/departments")
    tab.click("Rename Slaes")
    tab.set_network(:late_request(5s))
    save_name(tab, "Retail")
    rename_to(admin, sales, "Sales")
    wait(20s)
    tab.set_network(:ok)
    expect beside_the_field(tab) is [shown] and shown.contains("now “Sales”")
    tab.click("Save")
    expect names_listed(admin)[0] == "Retail"
  })
}

test "neither a lost reply nor a close meanwhile makes a rename fail" with test_tabs {
  play(() => {
    admin = with_a_typo()
    tab = admin.open_tab("/departments")
    tab.click("Rename Slaes")
    admin.send(Server.departments.set_open(sales, false))
    wait(5s)
    tab.set_network(:lost_reply(1))
    save_name(tab, "Sales")
    wait(1m)
    expect tab.count(css("dialog form")) == 0
    expect tab.texts(css("tbody tr"))[0] == "Sales Closed Rename Reopen"
  })
}
