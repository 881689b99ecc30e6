// Reads the officer's figures and charts back from the page. The answers were worked out by hand.
import test_tabs { css }
import server/scenarios { TestClient, wait }
import ./helpers { add_replies, configure, has_size, officer, release_next, reply_of, signed_in }
import ./main { play }

with scenarios, test_tabs

// Releases these on March 1, 2 and 3, and returns the officer.
//
//   batch  replies  pay  manager  workload  yes  maybe  no
//   1      3        3    1        0         2    0      1
//   2      5        1    4        0         1    4      0
//   3      4        1    1        3         3    0      1
fn three_batches() -> TestClient {
  configure(minimum: 3)
  var olga = officer("olga")
  add_replies(2, reply_of([:pay], :yes))
  add_replies(1, reply_of([:pay, :manager], :no))
  add_replies(1, reply_of([:pay], :yes, day: 2))
  add_replies(4, reply_of([:manager], :maybe, day: 2))
  add_replies(1, reply_of([:pay, :manager], :no, day: 3))
  add_replies(3, reply_of([:workload], :yes, day: 3))
  for _ in 0..3 {
    _ = release_next(olga)
    wait(24h)
    olga = signed_in("olga")
  }

  olga
}

test "the overview has the latest batch's figures, and how they've changed" {
  play(() => {
    tab = three_batches().open_tab("/")
    expect tab.is_visible("Latest: batch 3") and tab.is_visible("Released on March 3, 2027")
    expect tab.texts(css(".stats dd")) == ["4", "75%", "Up 37 points from 38%", "Workload"]
    expect tab.texts(css(".reason h3"))[..4]
      == ["Workload", "Pay and benefits", "My manager", "Room to grow"]
    expect tab.texts(css(".reason p"))[..4]
      == ["75% 3 of 4", "25% 1 of 4", "25% 1 of 4", "0% 0 of 4"]
    expect tab.texts(css(".reason small"))[..4] == [
      "Up 75 points from 0%",
      "Down 25 points from 50%",
      "Down 38 points from 63%",
      "No change from 0%",
    ]
  })
}

test "each bar is drawn to the share of its own batch" {
  play(() => {
    tab = three_batches().open_tab("/")
    pay = "[data-reason=pay] .column"
    expect tab.texts(css(pay)) == ["1", "2", "3"] and tab.texts(css("{pay}.current")) == ["3"]
    for i, height in [100, 20, 25] {
      expect has_size(tab, "{pay}:nth-child({i + 1}) .bar", height)
    }

    expect tab.name_of(css("{pay}:nth-child(2)")) == "Batch 2: 1 of 5 (20%)"

    expect tab.texts(css(".return-row p"))
      == ["Batch 3 Mar 3, 2027", "Batch 2 Mar 2, 2027", "Batch 1 Mar 1, 2027"]
    expect tab.texts(css(".split-bar .yes")) == ["3", "1", "2"]
    expect tab.texts(css(".split-bar .no")) == ["1", "1"]
    for i, width in [75, 20, 67] {
      expect has_size(tab, ".return-row:nth-child({i + 1}) .yes", width)
    }

    expect tab.name_of(css(".split-bar .maybe")) == "Maybe: 4 of 5 (80%)"
  })
}

test "the list has every batch, newest first, and the spreadsheet has every total" {
  play(() => {
    tab = three_batches().open_tab("/batches")
    expect tab.is_visible("12 replies in 3 batches")
    expect tab.texts(css("tbody tr")) == [
      "Batch 3 Mar 3, 2027 Workload 4 75%",
      "Batch 2 Mar 2, 2027 My manager 5 20%",
      "Batch 1 Mar 1, 2027 Pay and benefits 3 67%",
    ]

    tab.click("Download totals")
    sheet = tab.downloads()[0].text()
    expect sheet.lines()[0].starts_with("Batch,Released,Replies,Pay and benefits,Room to grow,")
    expect sheet.lines()[0].ends_with("Would return: Yes,Would return: Maybe,Would return: No")
    expect sheet.lines()[1..] == [
      "1,2027-03-01,3,3,0,1,0,0,0,0,0,0,0,0,0,2,0,1",
      "2,2027-03-02,5,1,0,4,0,0,0,0,0,0,0,0,0,1,4,0",
      "3,2027-03-03,4,1,0,1,3,0,0,0,0,0,0,0,0,3,0,1",
    ]
  })
}

test "an older batch is compared only with those before it" {
  play(() => {
    tab = three_batches().open_tab("/batches")
    tab.click("Batch 2")
    expect tab.texts(css(".stats dd")) == ["5", "20%", "Down 47 points from 67%", "My manager"]
    expect tab.texts(css("[data-reason=pay] .column")) == ["1", "2"]
    tab.click("Earlier")
    expect tab.texts(css("[data-reason=pay] p")) == ["100% 3 of 3"]
    expect tab.count(css(".reason small")) == 0 and not tab.is_visible("Earlier")
    tab.click("Later")
    tab.click("Later")
    expect tab.address() == "/batches/3" and not tab.is_visible("Later")
  })
}

test "six batches are drawn, but a change is from all the earlier ones" {
  play(() => {
    configure(minimum: 3)
    olga = officer("olga")
    for n in 1..=7 {
      add_replies(3, reply_of(if n == 1 { [:pay] } else { [:work] }))
      _ = release_next(olga)
    }

    tab = olga.open_tab("/")
    expect tab.texts(css("[data-reason=pay] .column")) == ["2", "3", "4", "5", "6", "7"]
    expect tab.texts(css("[data-reason=pay] small")) == ["Down 17 points from 17%"]
  })
}

test "each screen says so if there's no batch to show" {
  play(() => {
    tab = officer("olga").open_tab("/")
    expect tab.is_visible("No batches yet")
    tab.click("Batches")
    expect tab.is_visible("No batch has been released yet.") and tab.is_disabled("Download totals")
    tab.visit("/batches/1")
    expect tab.is_visible("Batch 1 hasn't been released")
  })
}
