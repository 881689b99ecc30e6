// Batches after the minimum has been lowered, when some replies were promised more than it.
import server/scenarios
import ./batches { release_next, replied, sizes }
import ./company { configure }
import ./main { play }
import ./people { officer }
import ./replies { progress, reply_of, terms_shown }

with scenarios

test "a reply that was promised 50 waits, and the 21 others go" {
  play(() => {
    configure(minimum: 50)
    (olga, ann) = (officer("olga"), copy replied(["ann"], reply_of([:manager]))[0])
    configure(minimum: 5)
    for n in 0..21 { _ = replied(["other{n}"], reply_of([:pay])) }
    expect release_next(olga) == 1 and sizes(olga) == [21]
    totals = copy olga.send(Server.batches.released())[0].totals
    expect totals.chose(:pay) == 21 and totals.chose(:manager) == 0

    expect progress(ann) == :held(reply_of([:manager]), true)
    expect terms_shown(ann).value.minimum == 50
    ann.send(Server.replies.withdraw())
    expect progress(ann) is :unsent
  })
}
