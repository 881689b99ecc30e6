// How a release splits its batch. The minimum is five.
import test_tabs { css }
import server/scenarios { TestClient, kill, start, wait }
import ./batches { release_next, replied }
import ./company { configure }
import ./departments { add_departments, engineering, legal, sales }
import ./main { play }
import ./people { officer }
import ./replies { Reply, change_reply, march, progress, reply_of }

with scenarios

// Has this many leavers send the same reply. Their names begin with `prefix`.
pub fn several(count: Size, prefix: Str, reply: Reply) -> List<TestClient> {
  List.filled_by(count, i => copy replied(["{prefix}{i}"], reply)[0])
}

// Gives the name and size of each part of each batch.
pub fn parts_seen(olga: TestClient) -> List<Text> {
  olga.send(Server.batches.released()).map(batch => {
    batch.parts.map(it => "{it.name} {it.totals.replies}").join(", ")
  })
}

// Releases this, and returns the officer.
//
//   department      replies  pay  manager  workload  yes  maybe  no
//   Sales           6        6    2        0         6    0      0
//   Engineering     5        0    5        0         0    0      5
//   Legal           2        0    0        2         0    2      0
//   Rather not say  3        0    0        3         0    3      0
pub fn mixed_batch() -> TestClient {
  (_, olga) = (add_departments(), officer("olga"))
  _ = several(2, "a", reply_of([:workload], :maybe, department: legal))
  _ = several(5, "b", reply_of([:manager], :no, department: engineering))
  _ = several(4, "c", reply_of([:pay], :yes, department: sales))
  _ = several(3, "d", reply_of([:workload], :maybe))
  _ = several(2, "e", reply_of([:pay, :manager], :yes, department: sales))
  _ = release_next(olga)
  olga
}

test "each part has its own totals, and nothing names a department that isn't one" {
  play(() => {
    olga = mixed_batch()
    kill()
    start([])
    expect parts_seen(olga) == ["Sales 6, Engineering 5, Everyone else 5"]
    batch = copy olga.send(Server.batches.released())[0]
    counts = ([batch.totals] + batch.parts.map(it => it.totals)).map(it => [
      it.replies,
      it.chose(:pay),
      it.chose(:manager),
      it.chose(:workload),
      it.said(:yes),
      it.said(:maybe),
      it.said(:no),
    ])

    expect counts == [
      [16, 6, 7, 5, 6, 5, 5],
      [6, 6, 2, 0, 6, 0, 0],
      [5, 0, 5, 0, 0, 0, 5],
      [5, 0, 0, 5, 0, 5, 0],
    ]
    expect not olga.post_call(Server.batches.released()).contains("Legal")
  })
}

test "a department joins a rest that's too small, and reopening one doesn't change a tie" {
  set_time_limit(2m)
  play(() => {
    (admin, olga) = (add_departments(), officer("olga"))
    (in_sales, in_engineering) = (reply_of(department: sales), reply_of(department: engineering))
    _ = (several(5, "a", in_sales), several(6, "b", in_engineering))
    _ = (several(1, "c", reply_of(department: legal)), release_next(olga))

    for is_open in [false, true] { admin.send(Server.departments.set_open(sales, is_open)) }
    _ = (several(5, "d", in_sales), several(5, "e", in_engineering))
    _ = (several(1, "f", reply_of()), release_next(olga))

    _ = (
      several(9, "g", in_sales),
      several(1, "h", reply_of(department: legal)),
      release_next(olga),
    )
    expect parts_seen(olga)
      == ["Engineering 6, Everyone else 6", "Sales 5, Everyone else 6", "Everyone else 10"]
  })
}

test "a part keeps a promise from before the minimum was lowered, and a later one changes nothing" {
  play(() => {
    (_, olga) = (add_departments(), officer("olga"))
    configure(minimum: 8)
    _ = replied(["ann"], reply_of(department: sales))
    configure(minimum: 3)
    _ = several(3, "a", reply_of(department: sales))
    _ = several(5, "b", reply_of(department: engineering))
    (lawyers, withdraws) = (several(4, "c", reply_of(department: legal)), each(false, true))
    if withdraws { lawyers[0].send(Server.replies.withdraw()) }
    _ = release_next(olga)
    expected = if withdraws { "Everyone else 12" } else { "Engineering 5, Everyone else 8" }
    expect parts_seen(olga) == [expected]
    configure(minimum: 50)
    expect parts_seen(olga) == [expected]
  })
}

test "a department that has closed is counted as usual" {
  play(() => {
    (admin, olga) = (add_departments(), officer("olga"))
    lawyers = several(5, "a", reply_of(department: legal))
    admin.send(Server.departments.set_open(legal, false))
    change_reply(lawyers[0], reply_of(department: legal), reply_of([:work], department: legal))
    _ = release_next(olga)
    expect parts_seen(olga) == ["Legal 5"]
  })
}

test "a change of department while the officer is being asked shows nowhere, and counts"
    with test_tabs {
  play(() => {
    (admin, olga) = (add_departments(), officer("olga"))
    ann = copy several(5, "a", reply_of(department: sales))[0]
    _ = several(5, "b", reply_of(department: engineering))
    (tab, office) = (olga.open_tab("/"), admin.open_tab("/departments"))
    tab.click("Release batch 1")
    expect tab.is_visible("Release 10 replies as batch 1?")
    before = (tab.texts(css("body")), office.texts(css("body")))
    change_reply(ann, reply_of(department: sales), reply_of(department: legal))
    wait(5s)
    expect (tab.texts(css("body")), office.texts(css("body"))) == before
    tab.click("Release")
    expect parts_seen(olga) == ["Engineering 5, Everyone else 5"]

    expect progress(ann) == :included(1, march(1))
    hers = ann.open_tab("/").screen()
    expect hers.contains("batch 1")
      and not hers.contains("Legal")
      and not hers.contains("Everyone else")
  })
}
