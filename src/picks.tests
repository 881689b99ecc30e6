// The department that a leaver picks.
import test_tabs { css }
import server/scenarios { wait }
import ./departments
import ./helpers {
  add_departments, add_replies, change_reply, engineering, fill_in, leaver, legal, offered_to,
  officer, parts_seen, progress, release_next, replied, reply_of, sales, send_reply,
}
import ./main { play }
import ./replies { Reply }

with scenarios

fn without_a_pick() -> Reply { Reply { ..reply_of(), department: none } }

test "while a department is open, a leaver has to pick an open one or not to say" {
  play(() => {
    add_departments().send(Server.departments.set_open(legal, false))
    (ann, bo) = (leaver("ann"), leaver("bo"))
    expect offered_to(ann) == ["Sales", "Engineering"]
    expect send_reply(ann, without_a_pick()) fails e and e.message.contains("Pick a department")
    for number in [legal, 0, 4] {
      expect send_reply(ann, reply_of(department: number)) fails e
        and e.message.contains("Pick again")
    }

    send_reply(ann, reply_of(department: engineering))
    send_reply(bo, reply_of())
    expect progress(ann) == :held(reply_of(department: engineering), true)
    expect progress(bo) == :held(reply_of(), true)
  })
}

test "with none open, a new reply counts as not saying" {
  play(() => {
    (ann, bo) = (leaver("ann"), leaver("bo"))
    send_reply(ann, without_a_pick())
    add_departments(["Sales"]).send(Server.departments.set_open(sales, false))
    expect offered_to(bo).is_empty()
    send_reply(bo, without_a_pick())
    for author in [ann, bo] {
      expect progress(author) is :held(reply, _) and reply.department is some(:rather_not_say)
    }
  })
}

test "a reply keeps a department that closes, until its author picks another or withdraws" {
  play(() => {
    admin = add_departments()
    (first, second) =
      (reply_of(department: legal), reply_of([:work], :no, day: 9, department: legal))
    (ann, bo) = (replied("ann", first), replied("bo", first))
    admin.send(Server.departments.set_open(legal, false))
    change_reply(ann, first, second)
    expect change_reply(ann, second, without_a_pick()) fails e and e.message.contains("Pick a")
    expect progress(ann) == :held(second, false) and offered_to(ann).has("Legal")

    change_reply(ann, second, reply_of(department: sales))
    expect change_reply(ann, reply_of(department: sales), first) fails e
      and e.message.contains("Pick again")
    bo.send(Server.replies.withdraw())
    expect send_reply(bo, first) fails e and e.message.contains("Pick again")
    expect not offered_to(ann).has("Legal") and not offered_to(bo).has("Legal")
  })
}

test "a release deletes a reply's department with its other answers" {
  play(() => {
    admin = add_departments()
    ann = replied("ann", reply_of(department: legal))
    add_replies(4, reply_of(department: legal))
    admin.send(Server.departments.set_open(legal, false))
    _ = release_next(officer("olga"))
    expect scenarios.stored_rows("answers").is_empty() and not offered_to(ann).has("Legal")
  })
}

// ## Through the page

const choices = "fieldset[name=department] label"

test "a leaver picks a department, with none preselected, and changes it" with test_tabs {
  play(() => {
    _ = add_departments()
    tab = leaver("ann").open_tab("/")
    expect tab.texts(css(choices)) == ["Sales", "Engineering", "Legal", "Rather not say"]
    for label in tab.texts(css(choices)) { expect not tab.is_checked(label) }
    expect tab.has_text(css("hgroup"), "Four questions")
    expect tab.has_text(css("form"), "never one that's smaller than you were promised")
    fill_in(tab)
    tab.click("Seal my reply")
    expect tab.count(css("fieldset[name=department] .field-error")) == 1

    for choice in ["Sales", "Legal", "Seal my reply"] { tab.click(choice) }
    expect tab.texts(css(".answer")) == ["My manager", "Workload", "Maybe", "Legal"]
    tab.click("Change my reply")
    expect tab.is_checked("Legal") and not tab.is_checked("Sales")
    for choice in ["Rather not say", "Save changes"] { tab.click(choice) }
    expect tab.texts(css(".answer")).last() == "Rather not say"
  })
}

test "someone whose department closes as they reply picks again, and keeps the rest"
    with test_tabs {
  play(() => {
    (admin, bo) = (add_departments(), leaver("bo"))
    tab = bo.open_tab("/")
    fill_in(tab)
    tab.click("Legal")
    admin.send(Server.departments.set_open(legal, false))
    wait(each(0s, 5s))
    tab.click("Seal my reply")
    wait(5s)
    expect tab.is_visible("That department is no longer on the list. Pick again.")
    expect progress(bo) is :unsent and tab.count(css("{choices} :checked")) == 0
    expect tab.texts(css(choices)) == ["Sales", "Engineering", "Rather not say"]
    for choice in ["Sales", "Seal my reply"] { tab.click(choice) }
    expect tab.texts(css(".answer")) == ["My manager", "Workload", "Maybe", "Sales"]
    expect tab.is_visible("Until April 1, 2027")
  })
}

test "the question comes with the first department, and goes with the last" with test_tabs {
  play(() => {
    ann = leaver("ann")
    tab = ann.open_tab("/")
    expect tab.count(css(choices)) == 0 and tab.has_text(css("hgroup"), "Three questions")
    fill_in(tab)
    is_change = each(false, true)
    if is_change {
      for choice in ["Seal my reply", "Change my reply"] { tab.click(choice) }
    }

    admin = add_departments(["Sales"])
    wait(5s)
    expect tab.is_checked("Rather not say") == is_change
    tab.click("Sales")
    admin.send(Server.departments.set_open(sales, false))
    wait(5s)
    expect tab.count(css(choices)) == 0
    tab.click(if is_change { "Save changes" } else { "Seal my reply" })
    expect tab.texts(css(".answer")) == ["My manager", "Workload", "Maybe"]
    expect progress(ann) is :held(reply, _) and reply.department is some(:rather_not_say)
  })
}

test "if the last department closes as a reply is on its way, it can be sent again" with test_tabs {
  play(() => {
    (admin, tab) = (add_departments(["Sales"]), leaver("ann").open_tab("/"))
    fill_in(tab)
    tab.click("Sales")
    tab.set_network(:late_request(5s))
    tab.click("Seal my reply")
    admin.send(Server.departments.set_open(sales, false))
    wait(20s)
    tab.set_network(:ok)
    expect tab.has_text(css("form"), "no longer on the list") and tab.count(css(choices)) == 0
    tab.click("Seal my reply")
    expect tab.texts(css(".answer")) == ["My manager", "Workload", "Maybe"]
  })
}

test "a closed department can be kept or given up, even if none is open" with test_tabs {
  play(() => {
    admin = add_departments(["Sales"])
    ann = replied("ann", reply_of(department: sales))
    admin.send(Server.departments.set_open(sales, false))
    tab = ann.open_tab("/")
    for choice in ["Change my reply", "Workload", "Save changes"] { tab.click(choice) }
    expect tab.texts(css(".answer")) == ["Pay and benefits", "Workload", "Yes", "Sales"]
    for choice in ["Change my reply", "Rather not say", "Save changes"] { tab.click(choice) }
    expect progress(ann) == :held(reply_of([:pay, :workload]), true)
  })
}

test "a change that's canceled leaves nothing in the reply, or in its form" with test_tabs {
  play(() => {
    (admin, reply) = (add_departments(), reply_of([:pay], :yes, department: legal))
    ann = replied("ann", reply)
    admin.send(Server.departments.set_open(legal, false))
    tab = ann.open_tab("/")
    tab.click("Change my reply")
    expect tab.texts(css(choices))[2] == "Legal It has closed, but you can keep it"
    for step in ["Workload", "No", "Sales", "In a month", "Cancel"] { tab.click(step) }
    expect progress(ann) == :held(reply, true)
    expect tab.texts(css(".answer")) == ["Pay and benefits", "Yes", "Legal"]

    tab.click("Change my reply")
    for saved in ["Pay and benefits", "Yes", "Legal"] { expect tab.is_checked(saved) }
    expect tab.count(css("form :checked")) == 3
    expect tab.value("Earliest date") == "2027-03-01"
    expect tab.texts(css("[aria-pressed=true]")) == ["Today"]
  })
}

test "whichever a leaver picks, they're told of the smaller group that they may be counted in"
    with test_tabs {
  set_time_limit(2m)
  warning = "Whichever you pick, even “Rather not say”, you may be counted in a smaller group than your whole batch, though never one that's smaller than you were promised. Personnel knows who has left each department."
  play(() => {
    (_, olga) = (add_departments(), officer("olga"))
    for i, choice in ["Sales", "Engineering", "Rather not say"] {
      tab = leaver("ann{i}").open_tab("/")
      for step in ["Workload", "Yes", "Today", choice] { tab.click(step) }
      expect tab.is_visible(warning)
      for step in ["Seal my reply", "Change my reply"] { tab.click(step) }
      expect tab.is_visible(warning)
    }

    add_replies(5, reply_of(department: sales))
    add_replies(4, reply_of(department: engineering))
    add_replies(4)
    _ = release_next(olga)
    expect parts_seen(olga) == ["Sales 6, Engineering 5, Everyone else 5"]
  })
}
