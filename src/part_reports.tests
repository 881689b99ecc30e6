// Reads the departments' figures and charts back from the page. The answers were worked out by
// hand.
import test_tabs { BrowserTab, css }
import server/scenarios
import ./batches
import ./helpers {
  add_departments, add_replies, engineering, has_size, legal, mixed_batch, officer, release_next,
  rename_to, reply_of, sales, signed_in,
}
import ./main { play }

with scenarios, test_tabs

fn lines(tab: BrowserTab, answer: Str) -> List<Text> {
  tab.texts(css("[data-answer={answer}] .line"))
}

test "a report charts its parts side by side, below the whole batch" {
  play(() => {
    tab = mixed_batch().open_tab("/batches/1")
    expect tab.texts(css(".reason p"))[..3] == ["44% 7 of 16", "38% 6 of 16", "31% 5 of 16"]
    expect tab.texts(css(".sizes .line"))
      == ["Sales 38% 6 of 16", "Engineering 31% 5 of 16", "Everyone else 31% 5 of 16"]
    expect lines(tab, "manager")
      == ["Sales 33% 2 of 6", "Engineering 100% 5 of 5", "Everyone else 0% 0 of 5"]
    expect lines(tab, "maybe")
      == ["Sales 0% 0 of 6", "Engineering 0% 0 of 5", "Everyone else 100% 5 of 5"]
    for i, width in [33, 100, 0] {
      expect has_size(tab, "[data-answer=manager] .line:nth-child({i + 2}) .fill", width)
    }

    expect tab.count(css("[data-answer]")) == 15 and not tab.screen().contains("Legal")
  })
}

test "there's no preview, and a report says so if no department could be shown" {
  play(() => {
    (_, olga) = (add_departments(), officer("olga"))
    add_replies(9, reply_of(department: sales))
    add_replies(1, reply_of(department: legal))
    tab = olga.open_tab("/")
    expect tab.is_visible("A larger batch can show more departments.")
    expect not tab.screen().contains("Sales")
    _ = release_next(olga)
    tab.visit("/batches/1")
    expect tab.is_visible("No department could be shown separately in this batch.")
    expect tab.count(css(".parts figure")) == 0 and not tab.screen().contains("Sales")
    tab.click(css("nav a", text: "By department"))
    expect tab.has_text(css("main"), "No department has been shown separately yet.")
  })
}

test "the address has the department that's picked, and tells nothing of one that's no part" {
  play(() => {
    olga = mixed_batch()
    tab = olga.open_tab("/by-department")
    with_no_number = tab.screen()
    expect tab.texts(css("option:checked")) == ["Sales"] and not with_no_number.contains("Legal")
    tab.type("Department", "Engineering")
    expect tab.address() == "/by-department?department=2"

    afresh = olga.open_tab(tab.address())
    expect afresh.texts(css("option:checked")) == ["Engineering"]
    expect lines(afresh, "manager") == ["Batch 1 100% 5 of 5"]
    for number in [legal, 99] {
      other = olga.open_tab("/by-department?department={number}")
      expect other.screen().lines()[1..] == with_no_number.lines()[1..]  // apart from the address
      expect other.texts(css("option:checked")) == ["Sales"]
    }
  })
}

// After `mixed_batch`, this releases five in Engineering, and then five in Sales.
fn three_split_batches() -> scenarios.TestClient {
  olga = mixed_batch()
  add_replies(5, reply_of([:growth], :yes, department: engineering))
  _ = release_next(olga)
  add_replies(3, reply_of([:manager], :no, department: sales))
  add_replies(2, reply_of([:workload], :yes, department: sales))
  _ = release_next(olga)
  olga
}

fn headline(tab: BrowserTab, answer: Str) -> List<Text> {
  tab.texts(css("[data-answer={answer}] .headline > *"))
}

test "a department is charted across the batches, and isn't zero where it wasn't a part" {
  set_time_limit(2m)
  play(() => {
    olga = three_split_batches()
    tab = olga.open_tab("/by-department")
    expect tab.texts(css("option")) == ["Sales", "Engineering"]
    tab.type("Department", "Engineering")
    expect headline(tab, "manager")
      == ["0% in batch 2", "Down 100 points from 100%", "5 of 10 in all (50%)"]
    expect lines(tab, "manager")
      == ["Batch 3 Not shown separately", "Batch 2 0% 0 of 5", "Batch 1 100% 5 of 5"]

    tab.type("Department", "Sales")
    expect tab.has_text(css("main"), "in 2 batches, with 11 replies in all")
    expect headline(tab, "manager")
      == ["60% in batch 3", "Up 27 points from 33%", "5 of 11 in all (45%)"]
    expect lines(tab, "manager")
      == ["Batch 3 60% 3 of 5", "Batch 2 Not shown separately", "Batch 1 33% 2 of 6"]
    expect headline(tab, "yes")
      == ["40% in batch 3", "Down 60 points from 100%", "8 of 11 in all (73%)"]

    add_replies(5, reply_of([:manager], department: sales))
    _ = release_next(olga)
    tab.reload()
    expect headline(tab, "manager")
      == ["100% in batch 4", "Up 55 points from 45%", "10 of 16 in all (63%)"]
  })
}

test "a renamed department is followed as one, under its present name" {
  set_time_limit(2m)
  play(() => {
    (olga, admin) = (three_split_batches(), signed_in("admin"))
    tab = olga.open_tab("/by-department")
    expect tab.count(css(".other-name")) == 0
    for (number, name) in [(sales, "Retail"), (engineering, "Sales"), (legal, "Compliance")] {
      rename_to(admin, number, name)
    }

    add_replies(5, reply_of([:manager], department: sales))
    _ = release_next(olga)
    rename_to(admin, sales, "Shops")
    scenarios.wait(5s)
    expect tab.texts(css("option")) == ["Shops", "Sales"]
    expect tab.texts(css(".other-name"))
      == ["It was called “Sales” in batches 1, 3.", "It was called “Retail” in batch 4."]
    expect headline(tab, "manager")
      == ["100% in batch 4", "Up 55 points from 45%", "10 of 16 in all (63%)"]

    tab.type("Department", "Sales")
    expect tab.texts(css(".other-name")) == ["It was called “Engineering” in batches 1, 2."]
    expect headline(tab, "manager")
      == ["0% in batch 2", "Down 100 points from 100%", "5 of 10 in all (50%)"]
    expect not olga.post_call(Server.batches.followed()).contains("Compliance")
  })
}

test "the second spreadsheet has a row for each part, and the first still has one for each batch" {
  set_time_limit(2m)
  play(() => {
    tab = three_split_batches().open_tab("/batches")
    for button in ["Download totals", "Download by department"] { tab.click(button) }
    [whole, split] = tab.downloads().map(it => it.text()) else panic("there are two files")
    expect whole.lines().size == 4 and split.lines()[0].ends_with("Part,{whole.lines()[0]}")
    expect split.lines()[1..] == [
      "Sales,1,2027-03-01,6,6,0,2,0,0,0,0,0,0,0,0,0,6,0,0",
      "Engineering,1,2027-03-01,5,0,0,5,0,0,0,0,0,0,0,0,0,0,0,5",
      "Everyone else,1,2027-03-01,5,0,0,0,5,0,0,0,0,0,0,0,0,0,5,0",
      "Engineering,2,2027-03-01,5,0,5,0,0,0,0,0,0,0,0,0,0,5,0,0",
      "Sales,3,2027-03-01,5,0,0,3,2,0,0,0,0,0,0,0,0,2,0,3",
    ]
  })
}
