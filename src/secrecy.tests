// `two_worlds` plays a scene twice, changing only a secret. It fails if any route, including one
// that's added later, then sends an outsider something different.
import test_tabs { css }
import server/scenarios { anonymous }
import server/two_worlds
import ./helpers {
  add_departments, add_replies, change_reply, configure, invited, leaver, legal, next_batch_shown,
  officer, release_next, rename_to, replied, reply_of, sales, send_reply, signed_in, terms_shown,
}
import ./main { play }
import ./people

with scenarios

// `two_worlds` can't find arguments for this route by itself.
fn send_a_new_link(admin: scenarios.TestClient) {
  admin.send(Server.people.invite("Di", "di@example.com", :leaver))
  for person in admin.send(Server.people.list()).filter(it => it.is_invited) {
    admin.send(Server.people.send_new_link(person.id))
  }
}

test "nobody else can tell what a waiting reply says" {
  set_time_limit(5m)
  two_worlds.run(play, worlds => {
    (olga, ann, bo) = (officer("olga"), leaver("ann"), leaver("bo"))
    terms = terms_shown(ann)
    _ = worlds.secretly_either(
      owner: ann,
      outsiders: [olga, signed_in("admin"), bo, anonymous()],
      () => ann.post_call(Server.replies.send(terms, reply_of([:pay], :yes))),
      () => ann.post_call(Server.replies.send(terms, reply_of([:manager, :culture], :no))),
    )

    expect release_next(olga) fails e and e.message.contains("needs 5 replies")
    send_reply(bo, reply_of())
    change_reply(bo, reply_of(), reply_of([:work]))
  })
}

test "an officer who has enough replies learns nothing of them without releasing them" {
  set_time_limit(5m)
  two_worlds.run(
    play,
    worlds => {
      configure(minimum: 3)
      (olga, ann) = (officer("olga"), leaver("ann"))
      add_replies(2)
      terms = terms_shown(ann)
      _ = worlds.secretly_either(
        owner: ann,
        outsiders: [olga],
        () => ann.post_call(Server.replies.send(terms, reply_of([:pay], :yes))),
        () => ann.post_call(Server.replies.send(terms, reply_of([:manager], :no))),
      )
    },
    except: ["POST /_calls/batches/release"],
  )
}

test "nobody else can tell which department a waiting reply names, even by renaming or closing it" {
  set_time_limit(5m)
  two_worlds.run(
    play,
    worlds => {
      configure(minimum: 3)
      (admin, olga, ann) = (add_departments(), officer("olga"), leaver("ann"))
      (terms, cy) = (terms_shown(ann), replied("cy", reply_of(department: sales)))
      add_replies(1, reply_of(department: sales))
      _ = worlds.secretly_either(
        owner: ann,
        outsiders: [olga, admin, cy],
        () => ann.post_call(Server.replies.send(terms, reply_of(department: sales))),
        () => ann.post_call(Server.replies.send(terms, reply_of(department: legal))),
      )

      rename_to(admin, legal, "Compliance")
      admin.send(Server.departments.set_open(legal, false))
      expect change_reply(cy, reply_of(department: sales), reply_of(department: legal)) fails e
        and e.message.contains("Pick again")
      change_reply(cy, reply_of(department: sales), reply_of())
      send_a_new_link(admin)
    },
    except: ["POST /_calls/batches/release"],
  )
}

test "a batch's parts don't tell which department a reply that stayed behind names" {
  set_time_limit(5m)
  two_worlds.run(play, worlds => {
    (admin, olga, ann) = (add_departments(), officer("olga"), replied("ann"))
    configure(minimum: 3)
    add_replies(3, reply_of(department: sales))
    (terms, cy) = (terms_shown(ann), replied("cy", reply_of(day: 9)))
    _ = worlds.secretly_either(
      owner: ann,
      outsiders: [olga, admin, cy],
      () => ann.post_call(
        Server.replies.change(terms, calls.Edit.of(reply_of(), reply_of(department: sales)))
      ),
      () => ann.post_call(
        Server.replies.change(terms, calls.Edit.of(reply_of(), reply_of(department: legal)))
      ),
    )

    expect release_next(olga) == 1 and next_batch_shown(olga).ready == 1
    change_reply(cy, reply_of(day: 9), reply_of(department: legal))
    send_a_new_link(admin)
  })
}

test "nobody else can tell that there's a reply before its date" {
  set_time_limit(5m)
  two_worlds.run(play, worlds => {
    (olga, ann, bo) = (officer("olga"), leaver("ann"), leaver("bo"))
    terms = terms_shown(ann)
    _ = worlds.secretly(
      owner: ann,
      outsiders: [olga, signed_in("admin"), bo],
      () => ann.post_call(Server.replies.send(terms, reply_of(day: 20))),
    )

    expect release_next(olga) fails e and e.message.contains("needs 5 replies")
    send_reply(bo, reply_of())
    change_reply(bo, reply_of(), reply_of([:work]))
  })
}

test "nobody else can tell which of two leavers is in a batch" {
  set_time_limit(5m)
  two_worlds.run(play, worlds => {
    configure(minimum: 3)
    (olga, ann, bo, cy) = (officer("olga"), leaver("ann"), leaver("bo"), replied("cy"))
    add_replies(1)
    sending = Server.replies.send(terms_shown(ann), reply_of([:manager], :no))
    _ = worlds.secretly_either(
      owner: ann,
      outsiders: [olga, signed_in("admin"), cy],
      () => ann.post_call(sending),
      () => bo.post_call(sending),
    )

    expect release_next(olga) == 1
    expect cy.send(Server.replies.withdraw()) fails e and e.message.contains("in batch 1")
    expect change_reply(cy, reply_of(), reply_of()) fails e and e.message.contains("in batch 1")
  })
}

test "an admin can't tell who replied by trying to disable or remove them" {
  set_time_limit(5m)
  two_worlds.run(play, worlds => {
    (admin, (ann, ann_id)) = (signed_in("admin"), invited("ann"))
    sending = Server.replies.send(terms_shown(ann), reply_of())
    changing = Server.replies.change(terms_shown(ann), calls.Edit.of(reply_of(), reply_of([:work])))
    _ = worlds.secretly(owner: ann, outsiders: [admin], () => ann.post_call(sending))
    expect admin.send(changing) fails e and e.kind is :forbidden
    for (is_disabled, status) in [(true, 400), (false, 200)] {
      expect admin.post_call(Server.people.set_disabled(ann_id, is_disabled)).status() == status
      _ = admin.send(Server.people.list())
    }

    expect admin.send(Server.people.send_new_link(ann_id)) fails e and e.code == "taken"
    expect admin.send(Server.people.withdraw(ann_id)) fails e and e.code == "in_use"
    _ = signed_in("ann").send(Server.replies.mine())
  })
}

test "an admin can't make the officer's count show whose reply is ready" {
  play(() => {
    (admin, olga) = (signed_in("admin"), officer("olga"))
    ((ann, ann_id), (bo, bo_id), (_, cy_id)) = (invited("ann"), invited("bo"), invited("cy"))
    send_reply(ann, reply_of())
    send_reply(bo, reply_of(day: 20))
    for id in [cy_id, bo_id, ann_id] {
      expect admin.send(Server.people.set_disabled(id, true)) fails e and e.kind is :invalid
      expect next_batch_shown(olga).ready == 1
    }
  })
}

// This is a known limit. If it's ever closed, take the warnings out of README.md and the leaver's
// screen.
test "an admin alone can learn a reply with made-up accounts, and leavers are warned"
    with test_tabs {
  play(() => {
    ann = replied("ann", reply_of([:manager], :no))
    small_print = ann.open_tab("/").texts(css("aside")).join("")
    second_account = officer("admin2")
    add_replies(4)
    _ = release_next(second_account)
    totals = copy second_account.send(Server.batches.released())[0].totals
    expect totals.chose(:manager) == 1 and totals.said(:no) == 1
    expect small_print.contains("An admin could also work out your answers")
  })
}
