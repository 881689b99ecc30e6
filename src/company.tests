import test_tabs { css }
import server/scenarios { wait }
import ./batches { NextBatch }
import ./helpers {
  add_replies, batch_sizes, change_reply, configure, leaver, march, next_batch_shown, officer,
  progress, release_next, replied, reply_of, send_reply, signed_in, terms_shown,
}
import ./main { play }
import ./replies

with scenarios

test "lowering the minimum doesn't lower it for a reply that was sent, even if that's changed" {
  play(() => {
    (olga, ann) = (officer("olga"), replied("ann"))
    configure(minimum: 3)
    change_reply(ann, reply_of(), reply_of([:work]))
    add_replies(3)
    expect next_batch_shown(olga)
      == NextBatch { number: 1, ready: 4, going: 3, missing: 0, needed: 5, minimum: 3 }
    expect release_next(olga) == 1 and batch_sizes(olga) == [3]
    expect progress(ann) == :held(reply_of([:work]), true)
  })
}

test "raising the minimum raises it for replies that were sent" {
  play(() => {
    add_replies(5)
    configure(minimum: 6)
    expect release_next(officer("olga")) fails e and e.message.contains("needs 6 replies")
  })
}

test "a leaver isn't promised a raised minimum, which an admin could lower again" with test_tabs {
  play(() => {
    (olga, ann) = (officer("olga"), replied("ann"))
    add_replies(4)
    configure(minimum: 20)
    promised = ann.open_tab("/").texts(css("aside")).join("")
    configure(minimum: 5)
    _ = release_next(olga)
    expect promised.contains("counted with at least {batch_sizes(olga)[0] - 1} others")
  })
}

test "a reply isn't saved under terms that its author wasn't shown" {
  play(() => {
    ann = leaver("ann")
    sending = Server.replies.send(terms_shown(ann), reply_of())
    configure(minimum: 3)
    expect ann.send(sending) fails e and e.message.contains("has just changed")
  })
}

test "a date begins at the company's midnight, and a later change of zone can't bring it forward" {
  play(() => {
    configure(time_zone: "America/Los_Angeles")  // It's 01:00 there.
    ann = replied("ann", reply_of(day: 2))
    configure(time_zone: "Asia/Tokyo")
    expect terms_shown(ann).value.time_zone == "America/Los_Angeles"
    change_reply(ann, reply_of(day: 2), reply_of([:work], day: 2))
    wait(10h)
    expect send_reply(leaver("bo"), reply_of(day: 1)) fails e and e.message.contains("has passed")
    wait(12h + 50m)
    olga = officer("olga")
    expect next_batch_shown(olga).ready == 0
    wait(10m)
    expect next_batch_shown(olga).ready == 1
  })
}

test "if the zone is corrected after people reply, their date still has to begin at the company" {
  play(() => {
    _ = replied("ann", reply_of(day: 2))
    add_replies(4, reply_of(day: 2))
    configure(time_zone: "America/Los_Angeles")
    wait(15h)  // It's March 2 by UTC, but 16:00 on March 1 there.
    expect release_next(officer("olga")) fails e and e.message.contains("has only 0")
    wait(7h + 50m)
    (olga, author) = (signed_in("olga"), signed_in("ann"))
    expect next_batch_shown(olga).ready == 0 and progress(author) == :held(reply_of(day: 2), false)
    wait(10m)
    expect release_next(olga) == 1 and progress(author) == :included(1, march(2))
  })
}

test "an officer can't change the settings, and an admin can't save bad ones" {
  play(() => {
    usual = Settings { minimum: 5, time_zone: "UTC" }
    lowering = Server.company.change_settings(Edit.of(usual, Settings { ..usual, minimum: 3 }))
    expect officer("olga").send(lowering) fails e and e.kind is :forbidden
    expect configure(time_zone: "Mars/Olympus") fails e and e.message.contains("from the list")

    to_two =
      `{"edited":{"was":{"minimum":5,"time_zone":"UTC"},"now":{"minimum":2,"time_zone":"UTC"}}}`
    expect signed_in("admin")
      .post("/_calls/company/change_settings", to_two)
      .contains("from 3 to 50")
  })
}

test "an admin changes the settings on the page" with test_tabs {
  play(() => {
    admin = signed_in("admin")
    tab = admin.open_tab("/")
    tab.click("Settings")
    expect tab.value("Minimum batch size") == "5" and tab.value("Time zone") == "UTC"
    tab.type("Time zone", "new york")
    tab.click("America/New York")
    tab.type("Minimum batch size", "2")
    tab.click("Save")
    expect tab.is_visible("Choose a number from 3 to 50.")
    tab.type("Minimum batch size", "8")
    tab.click("Save")
    expect admin.send(Server.company.settings())
      == Settings { minimum: 8, time_zone: "America/New_York" }
  })
}
