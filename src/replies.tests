// What leavers can do, by calling the server and on the page. A scene starts on March 1, 2027.
import test_tabs { css }
import server/scenarios { anonymous, kill, start, stored_rows, wait }
import ./helpers {
  add_replies, change_reply, configure, fill_in, invited, leaver, officer, progress, release_next,
  replied, reply_of, send_reply, signed_in, terms_shown,
}
import ./main { play }
import ./people

with scenarios

test "a leaver sends a reply, changes it, withdraws it and sends another" {
  play(() => {
    (ann, bo) = (leaver("ann"), leaver("bo"))
    (first, second) = (reply_of(), reply_of([:manager, :work], :no, day: 9))
    send_reply(ann, first)
    expect progress(ann) == :held(first, true) and progress(bo) is :unsent
    change_reply(ann, first, second)
    bo.send(Server.replies.withdraw())
    expect progress(ann) == :held(second, false)
    expect stored_rows("answers").size == 1

    ann.send(Server.replies.withdraw())
    expect progress(ann) is :unsent and stored_rows("answers").is_empty()
    send_reply(ann, first)
    expect progress(ann) == :held(first, true)
  })
}

test "a screen that's out of date can't add a reply, overwrite one or bring one back" {
  play(() => {
    ann = leaver("ann")
    send_reply(ann, reply_of())
    expect send_reply(ann, reply_of([:work])) fails e and e.message.contains("already sent")
    change_reply(ann, reply_of(), reply_of([:growth]))
    expect change_reply(ann, reply_of(), reply_of([:work])) fails e
      and e.code == "changed_elsewhere"
    ann.send(Server.replies.withdraw())
    expect change_reply(ann, reply_of([:growth]), reply_of()) fails e
      and e.message.contains("has been withdrawn")
    expect progress(ann) is :unsent
  })
}

test "a date that has passed can be kept, but not chosen" {
  play(() => {
    send_reply(leaver("ann"), reply_of())
    wait(48h)
    ann = signed_in("ann")
    change_reply(ann, reply_of(), reply_of([:work]))
    expect change_reply(ann, reply_of([:work]), reply_of(day: 2)) fails e
      and e.message.contains("has passed")
    expect send_reply(leaver("bo"), reply_of(day: 2)) fails e and e.message.contains("has passed")
  })
}

test "a date may be as far off as the calendar goes" {
  play(() => {
    ann = leaver("ann")
    distant = Reply { ..reply_of(), earliest_date: Date { year: 9999, month: 12, day: 31 } }
    send_reply(ann, distant)
    expect progress(ann) == :held(distant, false)
  })
}

test "only a leaver can reply" {
  play(() => {
    sending = Server.replies.send(terms_shown(leaver("ann")), reply_of())
    expect anonymous().send(sending) fails e and e.kind is :signed_out
    for other in [officer("olga"), signed_in("admin")] {
      expect other.send(sending) fails e and e.message.contains("only for people who are leaving")
    }
  })
}

test "a reply that arrives again after a withdrawal and a restart stays withdrawn" {
  play(() => {
    ann = leaver("ann")
    (same_call, sending) =
      (ann.with_header("idempotency-key", "k1"), Server.replies.send(terms_shown(ann), reply_of()))
    same_call.send(sending)
    ann.send(Server.replies.withdraw())
    kill()
    start([])
    same_call.send(sending)
    expect progress(ann) is :unsent
  })
}

test "a leaver whom an admin tries to disable can still withdraw, and isn't counted" {
  play(() => {
    (admin, olga, (ann, ann_id)) = (signed_in("admin"), officer("olga"), invited("ann"))
    send_reply(ann, reply_of())
    add_replies(5)
    expect admin.send(Server.people.set_disabled(ann_id, true)) fails e
      and e.message.contains("able to withdraw")
    ann.send(Server.replies.withdraw())
    admin.send(Server.people.set_disabled(ann_id, false))
    _ = release_next(olga)
    expect progress(signed_in("ann")) is :unsent
  })
}

// ## Through the page

test "a leaver seals a reply, changes it and withdraws it" with test_tabs {
  play(() => {
    configure(minimum: 7)
    tab = leaver("ann").open_tab("/")
    expect tab.has_text(css("aside"), "at least 6 others")
    expect tab.has_text(css("aside"), "An admin could also work out your answers")
    expect tab.has_text(css("hgroup"), "at least 6 other people")
    expect tab.has_text(css("hgroup"), "one hour")
    fill_in(tab)
    tab.click("Seal my reply")
    expect tab.has_text(css("hgroup"), "one hour") and tab.has_text(css("hgroup"), "sign out")
    expect tab.texts(css(".answer")) == ["My manager", "Workload", "Maybe"]
    expect tab.texts(css("[aria-current=step] small")) == ["Until April 1, 2027"]

    for choice in ["Change my reply", "Workload", "No", "Today", "Save changes"] {
      tab.click(choice)
    }

    expect tab.texts(css(".answer")) == ["My manager", "No"]
    expect tab.texts(css("[aria-current=step] small")) == ["Waits for a batch of 7 or more"]

    tab.click("Withdraw my reply")
    tab.click("Cancel")
    expect tab.is_visible("Your reply is sealed")
    tab.click("Withdraw my reply")
    tab.click("Withdraw")
    expect tab.is_visible("Your reply has been withdrawn.") and not tab.is_checked("My manager")
  })
}

test "each shortcut fills in its date" with test_tabs {
  play(() => {
    tab = leaver("ann").open_tab("/")
    for (shortcut, month) in [("Today", 3), ("In 3 months", 6), ("In 6 months", 9)] {
      tab.click(shortcut)
      expect tab.value("Earliest date") == "2027-0{month}-01"
    }
  })
}

test "a shortcut from the 31st stops at the end of a shorter month" with test_tabs {
  play(() => {
    wait(24h * 183)  // until August 31
    tab = leaver("ann").open_tab("/")
    for (shortcut, date) in [
      ("Today", "2027-08-31"),
      ("In a month", "2027-09-30"),
      ("In 3 months", "2027-11-30"),
      ("In 6 months", "2028-02-29"),
    ] {
      tab.click(shortcut)
      expect tab.value("Earliest date") == date
    }
  })
}

test "each mistake is explained, and what was chosen stays" with test_tabs {
  play(() => {
    tab = leaver("ann").open_tab("/")
    tab.type("Earliest date", "2027-02-28")
    tab.click("Seal my reply")
    expect tab.is_visible("Choose at least one reason.")
    expect tab.count(css("fieldset[name=would_return] .field-error")) == 1
    tab.click("Workload")
    tab.click("Yes")
    tab.click("Seal my reply")
    expect tab.is_visible("That date has passed. Choose today or later.")
    expect tab.is_checked("Workload") and tab.is_checked("Yes")
  })
}

test "a reply is saved once, whatever the network does" with test_tabs {
  play(() => {
    tab = leaver("ann").open_tab("/")
    fill_in(tab)
    tab.set_network(each(:lost_request(1), :lost_reply(1), :repeat(5s)))
    tab.click("Seal my reply")
    wait(45s)
    expect tab.is_visible("Your reply is sealed") and not tab.has_text(css("body"), "already sent")
  })
}

test "a half-finished reply isn't kept on the device" with test_tabs {
  play(() => {
    tab = leaver("ann").open_tab("/")
    fill_in(tab)
    tab.type("Earliest date", "2027-05-05")
    wait(5s)
    tab.reload()
    expect not tab.is_checked("Workload") and tab.value("Earliest date") == ""
  })
}

test "a leaver whose withdrawal is overtaken by a release is told so" with test_tabs {
  play(() => {
    add_replies(4)
    (olga, tab) = (officer("olga"), replied("ann").open_tab("/"))
    tab.click("Withdraw my reply")
    tab.set_network(:late_request(5s))
    tab.click("Withdraw")
    _ = release_next(olga)
    wait(20s)
    expect tab.has_text(css("body"), "Your reply is already in batch 1")
    expect tab.is_visible("It went into batch 1 on March 1, 2027.")
    expect not tab.is_visible("Your reply has been withdrawn.")
  })
}
