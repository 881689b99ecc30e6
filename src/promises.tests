// Batches after the minimum has been lowered, when some replies were promised more than it.
import test_tabs { css }
import server/scenarios { wait }
import ./batches { NextBatch }
import ./helpers {
  add_replies, batch_sizes, change_reply, configure, next_batch_shown, officer, progress,
  release_next, replied, reply_of, signed_in, terms_shown,
}
import ./main { play }
import ./replies

with scenarios

test "a reply that was promised 50 waits, and the 21 others go" with test_tabs {
  play(() => {
    configure(minimum: 50)
    (olga, ann) = (officer("olga"), replied("ann", reply_of([:manager])))
    configure(minimum: 5)
    add_replies(21, reply_of([:pay]))
    expect next_batch_shown(olga) is NextBatch { ready: 22, going: 21, missing: 0, needed: 50, .. }
    expect release_next(olga) == 1 and batch_sizes(olga) == [21]
    totals = copy olga.send(Server.batches.released())[0].totals
    expect totals.chose(:pay) == 21 and totals.chose(:manager) == 0

    expect next_batch_shown(olga) is NextBatch { ready: 1, going: 0, missing: 5, .. }
    expect progress(ann) == :held(reply_of([:manager]), true)
    expect terms_shown(ann).value.minimum == 50
    expect ann.open_tab("/").is_visible("Waits for a batch of 50 or more")
    ann.send(Server.replies.withdraw())
    expect progress(ann) is :unsent
  })
}

test "a reply that can't go doesn't count toward the minimum" {
  play(() => {
    olga = officer("olga")
    configure(minimum: 50)
    add_replies(1)
    configure(minimum: 5)
    add_replies(4)
    expect next_batch_shown(olga) is NextBatch { ready: 5, going: 0, missing: 1, .. }
    expect release_next(olga) fails e and e.message == "A batch needs 1 more reply."
  })
}

test "a larger batch may be closer than one of the minimum size" {
  play(() => {
    olga = officer("olga")
    configure(minimum: 8)
    add_replies(4)
    configure(minimum: 5)
    add_replies(3)
    expect next_batch_shown(olga) is NextBatch { ready: 7, going: 0, missing: 1, .. }
    expect release_next(olga) fails e and e.message == "A batch needs 1 more reply."
    add_replies(1)
    expect release_next(olga) == 1 and batch_sizes(olga) == [8]
  })
}

test "a reply that stays behind can be changed, and goes into the first batch that can take it" {
  play(() => {
    (olga, ann) = (officer("olga"), replied("ann"))
    configure(minimum: 3)
    add_replies(3)
    _ = release_next(olga)
    change_reply(ann, reply_of(), reply_of([:work]))
    add_replies(3)
    _ = release_next(olga)
    add_replies(4)
    _ = release_next(olga)
    expect batch_sizes(olga) == [3, 3, 5] and progress(ann) is :included(3, _)
    expect olga.send(Server.batches.released()).map(it => it.totals.chose(:work)) == [0, 0, 1]
  })
}

// They're promised 6, 5, 3, 3 and 3.
fn five_reply() {
  configure(minimum: 6)
  add_replies(1)
  configure(minimum: 5)
  add_replies(1)
  configure(minimum: 3)
  add_replies(3)
}

test "an officer who waits for one more reply can release them all" {
  play(() => {
    five_reply()
    olga = officer("olga")
    expect next_batch_shown(olga) is NextBatch { ready: 5, going: 3, missing: 0, needed: 6, .. }
    add_replies(1)
    expect next_batch_shown(olga) is NextBatch { ready: 6, going: 6, missing: 0, .. }
    expect release_next(olga) == 1 and batch_sizes(olga) == [6]
  })
}

// ## Through the page

test "the officer is told how many go, how many stay, and what would take them all" with test_tabs {
  play(() => {
    five_reply()
    olga = officer("olga")
    tab = olga.open_tab("/")
    expect tab.is_visible("5 replies are ready")
    expect tab.has_text(css(".next-batch"), "3 would go and 2 would stay")
    expect tab.has_text(css(".next-batch"), "a batch of 6 would take them all")
    expect tab.count(css(".envelopes span")) == 5 and tab.count(css(".envelopes .staying")) == 2

    tab.click("Release batch 1")
    expect tab.is_visible("Release 3 replies as batch 1, while 2 stay behind?")
    tab.click("Release")
    expect batch_sizes(olga) == [3] and tab.is_visible("2 replies are ready")
    expect tab.has_text(css(".next-batch"), "A batch needs 3 more replies.")
    expect tab.is_disabled("Release batch 2") and tab.count(css(".envelopes .staying")) == 0
  })
}

test "an officer who is told that one would stay can cancel, and wait for it" with test_tabs {
  play(() => {
    add_replies(1)
    configure(minimum: 3)
    add_replies(3)
    olga = officer("olga")
    tab = olga.open_tab("/")
    expect tab.has_text(css(".next-batch"), "3 would go and 1 would stay")
    tab.click("Release batch 1")
    expect tab.is_visible("Release 3 replies as batch 1, while 1 stays behind?")
    tab.click("Cancel")
    expect batch_sizes(olga).is_empty()

    add_replies(1)
    wait(5s)
    expect tab.has_text(css(".next-batch"), "That's enough, since this batch needs 5.")
  })
}

test "a release is out of date if as many are ready, but fewer would go" with test_tabs {
  play(() => {
    configure(minimum: 50)
    add_replies(1, reply_of(day: 2))
    five_reply()
    _ = replied("ann")
    wait(14h + 59m)
    olga = officer("olga")
    tab = olga.open_tab("/")
    tab.click("Release batch 1")
    expect tab.is_visible("Release 6 replies as batch 1?")

    signed_in("ann").send(Server.replies.withdraw())
    wait(1m)
    expect next_batch_shown(olga) is NextBatch { ready: 6, going: 3, .. }
    tab.click("Release")
    expect tab.has_text(css("body"), "has changed since") and batch_sizes(olga).is_empty()
  })
}
