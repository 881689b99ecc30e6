// Releasing batches by calling the server and on the page. The minimum is five.
import test_tabs { becomes_true, css }
import server/scenarios { anonymous, kill, start, stored_rows, wait }
import ./helpers {
  add_replies, batch_sizes, change_reply, configure, leaver, march, next_batch_shown, officer,
  progress, release_next, replied, reply_of, send_reply, signed_in,
}
import ./main { play }
import ./replies

with scenarios

test "four replies can't be released, and five can" {
  play(() => {
    olga = officer("olga")
    expect release_next(olga) fails e and e.message.contains("has only 0")
    add_replies(4)
    forged =
      Seen.of(NextBatch { ..next_batch_shown(olga), going: 4, missing: 0, needed: 4, minimum: 4 })
    expect olga.send(Server.batches.release(forged)) fails e
      and e.message == "This batch needs 5 replies, and has only 4."
    add_replies(1)
    expect release_next(olga) == 1 and batch_sizes(olga) == [5]
    expect next_batch_shown(olga)
      == NextBatch { number: 2, ready: 0, going: 0, missing: 5, needed: 5, minimum: 5 }
  })
}

test "a reply waits for its date, and goes in one batch, which stays as it was" {
  play(() => {
    var olga = officer("olga")
    add_replies(5, reply_of([:pay], :yes))
    _ = replied("flo", reply_of([:manager], :no, day: 2))
    _ = release_next(olga)
    first = copy olga.send(Server.batches.released())[0]
    expect first.totals.chose(:pay) == 5 and first.totals.chose(:manager) == 0

    add_replies(4, reply_of([:work, :manager], :maybe))
    wait(14h + 50m)
    olga = signed_in("olga")
    expect next_batch_shown(olga).ready == 4
    wait(10m)
    expect release_next(olga) == 2 and progress(signed_in("flo")) == :included(2, march(2))

    kill()
    start([])
    [again, second] = olga.send(Server.batches.released()) else panic("there are two batches")
    expect again == first and second.totals.replies == 5
    expect second.totals.chose(:pay) == 0 and second.totals.chose(:manager) == 5
    expect second.totals.said(:maybe) == 4 and second.totals.said(:no) == 1
  })
}

test "a batch has a reply as it was last changed, and nothing of one that was withdrawn" {
  play(() => {
    (olga, ann, bo, cy) = (officer("olga"), replied("ann"), replied("bo"), replied("cy"))
    add_replies(4)
    change_reply(ann, reply_of(), reply_of([:work]))
    change_reply(bo, reply_of(), reply_of(day: 20))
    cy.send(Server.replies.withdraw())
    _ = release_next(olga)
    totals = copy olga.send(Server.batches.released())[0].totals
    expect totals.replies == 5 and totals.chose(:pay) == 4 and totals.chose(:work) == 1
  })
}

test "a reply that's in a batch is deleted, and can't be withdrawn, changed or sent again" {
  play(() => {
    ann = replied("ann")
    add_replies(4)
    _ = release_next(officer("olga"))
    expect stored_rows("answers").is_empty()
    too_late = "Your reply is already in batch 1, so it can't be changed or withdrawn."
    expect ann.send(Server.replies.withdraw()) fails e and e.message == too_late
    expect change_reply(ann, reply_of(), reply_of([:work])) fails e and e.message == too_late
    expect send_reply(ann, reply_of()) fails e and e.message == too_late
  })
}

test "only an officer can see counts and totals, or release a batch" {
  play(() => {
    ann = replied("ann")
    add_replies(4)
    releasing = Server.batches.release(Seen.of(next_batch_shown(officer("olga"))))
    expect anonymous().send(releasing) fails e and e.kind is :signed_out
    for other in [ann, signed_in("admin")] {
      expect other.send(releasing) fails e and e.message.contains("Only a personnel officer")
      expect next_batch_shown(other) fails e and e.message.contains("Only a personnel officer")
      expect batch_sizes(other) fails e and e.message.contains("Only a personnel officer")
    }
  })
}

test "a batch isn't released if it has changed since the officer saw it" {
  play(() => {
    (olga, ann, bo) = (officer("olga"), replied("ann"), replied("bo"))
    add_replies(4)
    releasing = Server.batches.release(Seen.of(next_batch_shown(olga)))
    ann.send(Server.replies.withdraw())
    expect olga.send(releasing) fails e and e.message.contains("changed since you saw it")
    bo.send(Server.replies.withdraw())
    expect olga.send(releasing) fails e and e.message.contains("has only 4")
  })
}

test "a batch is released whole and once, even if the server crashes or its disk fails" {
  set_time_limit(5m)
  play(() => {
    (olga, authors) = (officer("olga"), ["a", "b", "c", "d", "e"].map(name => replied(name)))
    releasing = Server.batches.release(Seen.of(next_batch_shown(olga)))
    same_call = olga.with_header("idempotency-key", "first-release")
    _ = simulate(() => same_call.post_call(releasing))
    expect same_call.send(releasing) == 1
    expect batch_sizes(olga) == [5] and next_batch_shown(olga).ready == 0
    expect authors.all(author => progress(author) is :included(1, _))
  })
}

// ## Through the page

test "the officer watches a batch fill, and releases it" with test_tabs {
  play(() => {
    add_replies(3)
    add_replies(1, reply_of(day: 9))
    tab = officer("olga").open_tab("/")
    expect tab.is_visible("3 replies are ready") and tab.is_disabled("Release batch 1")
    expect tab.has_text(css(".next-batch"), "needs 5, so it's 2 short")
    expect tab.count(css(".envelopes span")) == 5 and tab.count(css(".envelopes .filled")) == 3

    add_replies(1)
    expect becomes_true(5s, () => tab.is_visible("4 replies are ready"))
    expect tab.is_disabled("Release batch 1")
    add_replies(1)
    expect becomes_true(5s, () => tab.is_enabled("Release batch 1"))
    wait(1s)
    tab.click("Release batch 1")
    expect tab.is_visible("Release 5 replies as batch 1?")
    tab.set_network(each(:ok, :lost_reply(1)))
    tab.click("Release")
    expect becomes_true(45s, () => tab.is_visible("Batch 1 has been released."))
    expect tab.is_visible("0 replies are ready") and tab.is_disabled("Release batch 2")
  })
}

test "nothing is released if someone withdraws while the officer is being asked" with test_tabs {
  play(() => {
    (olga, ann) = (officer("olga"), replied("ann"))
    add_replies(5)
    tab = olga.open_tab("/")
    tab.click("Release batch 1")
    ann.send(Server.replies.withdraw())
    wait(5s)
    tab.click("Release")
    expect tab.has_text(css("body"), "has changed since") and batch_sizes(olga).is_empty()
  })
}

test "the officer is told that a reply was promised more than the minimum" with test_tabs {
  play(() => {
    add_replies(1)
    configure(minimum: 3)
    tab = officer("olga").open_tab("/")
    expect tab.is_visible("1 reply is ready") and tab.is_disabled("Release batch 1")
    expect tab.has_text(css(".next-batch"), "A batch needs 3 more replies.")
    expect tab.has_text(css(".next-batch"), "The minimum is now 3, but it was 5")
  })
}

test "a leaver who opens the officer's screen is told whose it is" with test_tabs {
  play(() => {
    tab = leaver("ann").open_tab("/overview")
    expect tab.is_visible("Only a personnel officer can see counts and totals.")
  })
}
