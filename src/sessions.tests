// A sign-in lasts an hour, since leavers hand their laptops back. A scene starts just after 9:00.
import calls { Edit }
import test_server
import test_tabs { BrowserTab, css }
import server/scenarios { TestClient, anonymous, checkpoint, kill, move_clock, wait }
import ./helpers {
  add_replies, change_reply, fill_in, leaver, mailed_code, next_batch_shown, officer, progress,
  release_next, replied, reply_of, send_reply, sign_in_by_form, signed_in, terms_shown,
}
import ./main { play }
import ./replies

with scenarios

test "a laptop that's handed back signed in asks for the leaver's password" with test_tabs {
  play(() => {
    ann = leaver("ann")
    send_reply(ann, reply_of([:pay, :manager]))
    wait(168h)
    tab = ann.open_tab("/")
    expect not tab.is_visible("My manager") and tab.is_visible("Password")
  })
}

test "a sign-in ends after an hour though it's in use, and the reply is unaffected" {
  play(() => {
    (ann, reply) = (leaver("ann"), reply_of([:pay, :manager]))
    changing = Server.replies.change(terms_shown(ann), Edit.of(reply, reply_of([:work])))
    send_reply(ann, reply)
    for pause in [10m, 10m, 10m, 10m, 10m, 9m] {
      wait(pause)
      expect progress(ann) == :held(reply, true)
    }

    wait(2m)
    expect progress(ann) fails e and e.kind is :signed_out
    expect ann.send(changing) fails e and e.kind is :signed_out
    expect ann.send(Server.replies.withdraw()) fails e and e.kind is :signed_out
    expect next_batch_shown(officer("olga")).ready == 1

    again = signed_in("ann")
    expect progress(again) == :held(reply, true)
    again.send(Server.replies.withdraw())
    expect progress(again) is :unsent
  })
}

// What might be thought to keep a sign-in alive.
type Event = nothing | reads | saves | opens_page | signs_in_elsewhere | server_restarts
type Minutes = Int where 1 <= it <= 45
type Events = List<(Minutes, Event)> where 2 <= it.size <= 5

test "whatever happens meanwhile, a sign-in reaches a reply for an hour and no longer" (
  events: Events,
) with test_tabs {
  set_time_limit(5m)
  play(() => {
    (ann, reply) = (leaver("ann"), reply_of([:manager]))
    saving = Server.replies.change(terms_shown(ann), Edit.of(reply, reply))
    send_reply(ann, reply)

    // The server keeps its answer to this call, which has the reply, in case it's sent again.
    repeated = ann.with_header("idempotency-key", "k1").new_call(saving)
    expect repeated.send().contains("manager")

    var age = 0
    for (minutes, event) in events {
      wait(1m * minutes)
      age += minutes
      match event {
        :nothing => {}
        :reads => _ = ann.post_call(Server.replies.mine())
        :saves => _ = ann.post_call(saving)
        :opens_page => {
          tab = ann.open_tab("/reply")
          expect tab.is_visible("My manager") == (age < 60)
          tab.close()
        }
        :signs_in_elsewhere => expect progress(signed_in("ann")) == :held(reply, true)
        :server_restarts => scenarios.start([])
      }
    }

    calls = [
      ann.new_call(Server.replies.mine()),
      ann.new_call(saving),
      repeated,
      ann.new_call(Server.replies.withdraw()),
    ]
    for call in calls {
      expect call.send().status() == if age < 60 { 200 } else { 401 }
    }

    expect progress(signed_in("ann")) == if age < 60 { :unsent } else { :held(reply, true) }
  })
}

// ## A page that's left open
// An open page is slow to simulate, so these open theirs late in the hour.

// Opens their screen, with an earlier visit to it two steps back.
fn open_with_history(author: TestClient) -> BrowserTab {
  tab = author.open_tab("/")
  for link in ["Account menu", "Change password", "Exit Answers"] { tab.click(link) }
  tab
}

// What a leaver might walk away from.
type LeftOpen = form | lost_save | reply | conflict | question | withdrawal | refusal

// Has Ann open her screen two minutes before her hour is up, and leave that on it.
fn leave_open(left: LeftOpen) -> BrowserTab {
  (ann, reply) = (leaver("ann"), reply_of([:manager]))
  if left is not :form | :lost_save { send_reply(ann, reply) }
  wait(58m)
  tab = open_with_history(ann)
  match left {
    :form => {
      fill_in(tab)
      tab.type("Earliest date", "2027-05-05")
    }
    :lost_save => {
      fill_in(tab)
      tab.set_network(:lost_reply(test_server.every_time))
      tab.click("Seal my reply")
    }
    :reply => {}
    :conflict => {
      tab.click("Change my reply")
      fill_in(tab)
      change_reply(ann, reply, reply_of([:culture], day: 9))
      tab.click("Save changes")
    }
    :question => tab.click("Withdraw my reply")
    :withdrawal => for step in ["Withdraw my reply", "Withdraw"] { tab.click(step) }
    :refusal => {
      tab.click("Withdraw my reply")
      add_replies(4)
      _ = release_next(officer("olga"))
      tab.click("Withdraw")
    }
  }

  tab
}

type Laptop = online | offline | tab_hidden | server_down

fn walk_away(tab: BrowserTab, laptop: Laptop) {
  match laptop {
    :online => {}
    :offline => tab.set_network(:offline)
    :tab_hidden => tab.hide()
    :server_down => kill()
  }

  wait(4m)
}

// The count finds a screen that's only invisible, which a browser's tools would show.
fn all_held_by(tab: BrowserTab) -> (Text, Text, Int) {
  (tab.title(), tab.screen(), tab.count(css("main *")))
}

fn held_for_a_visitor() -> (Text, Text, Int) {
  visitor = anonymous().open_tab("/reply")
  held = all_held_by(visitor)
  expect visitor.is_visible("Password")
  for secret in ["My manager", "Withdraw your reply?"] {
    expect not visitor.screen().contains(secret)
  }

  visitor.close()
  held
}

test "whatever was left open, and wherever, it's a visitor's page soon after the hour"
    with test_tabs {
  set_time_limit(5m)
  (left, laptop) = (each(LeftOpen.all), each(Laptop.all))
  play(() => {
    for_anyone = held_for_a_visitor()
    tab = leave_open(left)
    walk_away(tab, laptop)
    expect all_held_by(tab) == for_anyone and tab.browser_messages().is_empty()
    tab.back()
    expect not tab.screen().contains("My manager")
    tab.back()
    expect all_held_by(tab) == for_anyone
  })
}

test "a page stays for its whole hour, and then takes the leaver's password to open again"
    with test_tabs {
  set_time_limit(5m)
  laptop = each(Laptop.all)
  play(() => {
    tab = leave_open(:reply)
    wait(110s)
    expect tab.is_visible("My manager")
    walk_away(tab, laptop)
    tab.set_network(:ok)
    tab.show()
    if laptop is :server_down { scenarios.start([]) }
    sign_in_by_form(tab, "ann", "a-password")
    wait(2m)
    expect tab.is_visible("My manager")
  })
}

test "a sign-in that fails on that page says why" with test_tabs {
  (laptop, reason) = each((Laptop.online, "don't match"), (Laptop.offline, "can't be reached"))
  play(() => {
    tab = leave_open(:reply)
    walk_away(tab, laptop)
    sign_in_by_form(tab, "ann", "a-wrong-one")
    wait(45s)
    expect tab.has_text(css("form"), reason)
  })
}

test "a leaver whose sign-in has ended can reset their password in that browser" with test_tabs {
  play(() => {
    (tab, since) = (leave_open(:reply), checkpoint())
    walk_away(tab, :online)
    tab.click("Forgot your password?")
    tab.type("Email", "ann@example.com")
    tab.click("Send a link")
    tab.visit("/reset#{mailed_code("ann", since)}")
    tab.type("Password", "another-password")
    for step in ["Set password", "Sign in with it"] { tab.click(step) }
    sign_in_by_form(tab, "ann", "another-password")
    expect tab.is_visible("My manager")
  })
}

// ## A device's clock
// `move_clock` sets the date without letting time pass. Forward, that's how a sleep looks too.

fn left_offline(minutes_in: Int) -> BrowserTab {
  ann = leaver("ann")
  send_reply(ann, reply_of([:manager]))
  wait(1m * minutes_in)
  tab = ann.open_tab("/reply")
  tab.set_network(:offline)
  tab
}

test "an offline page clears after its hour, though the clock is put back" with test_tabs {
  set_time_limit(5m)
  play(() => {
    for_anyone = held_for_a_visitor()
    tab = left_offline(0)
    wait(10m)
    move_clock(-1h)
    wait(40m)
    expect tab.is_visible("My manager")
    wait(16m)
    expect all_held_by(tab) == for_anyone
  })
}

test "an offline page clears as its laptop wakes from a long sleep" with test_tabs {
  play(() => {
    for_anyone = held_for_a_visitor()
    tab = left_offline(0)
    expect tab.is_visible("My manager")
    move_clock(2h)
    wait(2s)
    expect all_held_by(tab) == for_anyone
  })
}

// Forward shows a screen's last results again, including how long its sign-in had left then.
test "going back and forward doesn't give an offline page more time" with test_tabs {
  set_time_limit(5m)
  play(() => {
    ann = replied("ann", reply_of([:manager]))
    wait(50m)
    tab = ann.open_tab("/forgot-password")
    tab.click("Back")
    tab.set_network(:offline)
    for _ in 0..2 {
      tab.back()
      wait(4m)
      tab.forward()
      expect tab.is_visible("My manager")
    }

    wait(7m)
    expect tab.is_visible("Password") and not tab.is_visible("My manager")
  })
}

test "a page that's open as its password is changed stays for the new hour" with test_tabs {
  set_time_limit(5m)
  play(() => {
    ann = replied("ann", reply_of([:manager]))
    wait(57m)
    (tab, other) = (ann.open_tab("/reply"), ann.open_tab("/account"))
    other.type("Current password", "a-password")
    other.type("New password", "another-password")
    other.click("Change password")
    wait(8m)
    expect tab.is_visible("My manager") and other.is_visible("Your account")
  })
}

type Spell = awake | asleep | clock_put_back
type Spells = List<(Spell, FewMinutes)> where 2 <= it.size <= 5
type FewMinutes = Int where 2 <= it <= 9

test "whatever an offline page's clock does, its hour ends once that or its running time says so" (
  spells: Spells,
) with test_tabs {
  set_time_limit(5m)
  play(() => {
    tab = left_offline(55)
    var by_clock = 55, by_running = 55, latest = 55
    for (spell, minutes) in spells {
      (on_the_clock, running) = match spell {
        :awake => (minutes, minutes)
        :asleep => (minutes, 0)
        :clock_put_back => (-10 * minutes, 0)
      }

      move_clock(1m * (on_the_clock - running))
      wait(1m * running + 2s)
      by_clock += on_the_clock
      by_running += running
      latest = max(latest, max(by_clock, by_running))
      if latest < 60 { expect tab.is_visible("My manager") }
      if latest >= 65 {
        expect tab.is_visible("Password") and not tab.is_visible("My manager")
      }
    }
  })
}
