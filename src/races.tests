// A release, racing each call that could change what's in it.
import calls { Edit, Seen }
import server/scenarios { Call, stored_rows }
import ./batches
import ./company { Settings }
import ./helpers {
  add_departments, add_replies, configure, delays, leaver, legal, next_batch_shown, officer,
  parts_seen, progress, race, replied, reply_of, sales, signed_in, terms_shown,
}
import ./main { play }
import ./replies

with scenarios

// Three replies are ready, and just make the minimum. The columns say whether each call works if it
// comes second, and how many replies are waiting at the end if it came first, or second.
table Rival | release_can_follow: Bool | can_follow_release: Bool | left_if_first: Int
    | left_if_second: Int {
  release      | false | false | 0 | 0
  withdrawal   | false | false | 2 | 0
  new_answers  | true  | false | 0 | 0
  later_date   | false | false | 3 | 0
  fourth_reply | false | true  | 4 | 1
  new_minimum  | false | true  | 3 | 0
}

// Sets the scene, and returns the rival's call.
fn prepared(rival: Rival) -> Call {
  configure(minimum: 3)
  ann = leaver("ann")
  (terms, reply) = (terms_shown(ann), reply_of())
  ann.send(Server.replies.send(terms, reply))
  add_replies(2)
  settings = Settings { minimum: 3, time_zone: "UTC" }
  match rival {
    :release => {
      omar = officer("omar")
      omar.new_call(Server.batches.release(Seen.of(next_batch_shown(omar))))
    }
    :withdrawal => ann.new_call(Server.replies.withdraw())
    :new_answers => ann.new_call(Server.replies.change(terms, Edit.of(reply, reply_of([:work]))))
    :later_date => ann.new_call(Server.replies.change(terms, Edit.of(reply, reply_of(day: 2))))
    :fourth_reply => leaver("di").new_call(Server.replies.send(terms, reply))
    :new_minimum => signed_in("admin")
      .new_call(Server.company.change_settings(Edit.of(settings, Settings {
        ..settings,
        minimum: 4,
      })))
  }
}

test "a release and a rival call end as if one had come before the other" {
  set_time_limit(5m)
  (rival, delay) = (each(Rival.all), each(delays))
  play(() => {
    (rivals_call, olga) = (prepared(rival), officer("olga"))
    releasing = olga.new_call(Server.batches.release(Seen.of(next_batch_shown(olga))))
    outcomes = race([releasing, rivals_call], delay)
    worked = outcomes.map(it => it.status() < 300)
    expect (progress(signed_in("ann")) is :unsent) == (rival is :withdrawal and worked[1])
    if rival is :release {
      expect outcomes.count(it => it.status() == 200) == 1
      expect outcomes.count(it => it.contains("Batch 1 has already been released.")) == 1
    }

    // Each batch's size, and how many in it chose the reason that they all began with.
    batches =
      olga.send(Server.batches.released()).map(it => (it.totals.replies, it.totals.chose(:pay)))
    ending = (worked[0], worked[1], Int(stored_rows("answers").size))
    if ending == (true, rival.can_follow_release, rival.left_if_second) {
      expect delay != -1s and batches == [(3, 3)]
    } else {
      expect delay != 1s
      expect ending == (rival.release_can_follow, true, rival.left_if_first)
      match rival {
        :release => expect batches == [(3, 3)]
        :new_answers => expect batches == [(3, 2)]
        else => expect batches.is_empty()
      }
    }
  })
}

test "a change of department that races a release is counted just if it's accepted" {
  set_time_limit(5m)
  delay = each(delays)
  play(() => {
    configure(minimum: 3)
    (_, olga) = (add_departments(), officer("olga"))
    ann = replied("ann", reply_of(department: sales))
    add_replies(2, reply_of(department: sales))
    moved = Edit.of(reply_of(department: sales), reply_of(department: legal))
    racing = [
      olga.new_call(Server.batches.release(Seen.of(next_batch_shown(olga)))),
      ann.new_call(Server.replies.change(terms_shown(ann), moved)),
    ]

    worked = race(racing, delay).map(it => it.status() < 300)
    expect parts_seen(olga) == [if worked[1] { "Everyone else 3" } else { "Sales 3" }]
  })
}
