// How a release splits its batch. The minimum is five.
import test_tabs { css }
import server/scenarios { kill, start, wait }
import ./batches
import ./departments
import ./helpers {
  add_departments, add_replies, change_reply, configure, engineering, legal, march, mixed_batch,
  officer, parts_seen, progress, release_next, replied, reply_of, sales,
}
import ./main { play }
import ./replies

with scenarios

test "each part has its own totals, and nothing names a department that isn't one" {
  play(() => {
    olga = mixed_batch()
    kill()
    start([])
    expect parts_seen(olga) == ["Sales 6, Engineering 5, Everyone else 5"]
    batch = copy olga.send(Server.batches.released())[0]
    counts = ([batch.totals] + batch.parts.map(it => it.totals)).map(it => [
      it.replies,
      it.chose(:pay),
      it.chose(:manager),
      it.chose(:workload),
      it.said(:yes),
      it.said(:maybe),
      it.said(:no),
    ])

    expect counts == [
      [16, 6, 7, 5, 6, 5, 5],
      [6, 6, 2, 0, 6, 0, 0],
      [5, 0, 5, 0, 0, 0, 5],
      [5, 0, 0, 5, 0, 5, 0],
    ]
    expect not olga.post_call(Server.batches.released()).contains("Legal")
  })
}

test "a department joins a rest that's too small, and reopening one doesn't change a tie" {
  set_time_limit(2m)
  play(() => {
    (admin, olga) = (add_departments(), officer("olga"))
    (in_sales, in_engineering) = (reply_of(department: sales), reply_of(department: engineering))
    add_replies(5, in_sales)
    add_replies(6, in_engineering)
    add_replies(1, reply_of(department: legal))
    _ = release_next(olga)

    for is_open in [false, true] { admin.send(Server.departments.set_open(sales, is_open)) }
    add_replies(5, in_sales)
    add_replies(5, in_engineering)
    add_replies(1)
    _ = release_next(olga)

    add_replies(9, in_sales)
    add_replies(1, reply_of(department: legal))
    _ = release_next(olga)
    expect parts_seen(olga)
      == ["Engineering 6, Everyone else 6", "Sales 5, Everyone else 6", "Everyone else 10"]
  })
}

test "a part keeps a promise from before the minimum was lowered, and a later one changes nothing" {
  play(() => {
    (_, olga) = (add_departments(), officer("olga"))
    configure(minimum: 8)
    add_replies(1, reply_of(department: sales))
    configure(minimum: 3)
    add_replies(3, reply_of(department: sales))
    add_replies(5, reply_of(department: engineering))
    add_replies(3, reply_of(department: legal))
    (lawyer, withdraws) = (replied("bo", reply_of(department: legal)), each(false, true))
    if withdraws { lawyer.send(Server.replies.withdraw()) }
    _ = release_next(olga)
    expected = if withdraws { "Everyone else 12" } else { "Engineering 5, Everyone else 8" }
    expect parts_seen(olga) == [expected]
    configure(minimum: 50)
    expect parts_seen(olga) == [expected]
  })
}

test "a department that has closed is counted as usual" {
  play(() => {
    (admin, olga) = (add_departments(), officer("olga"))
    lawyer = replied("ann", reply_of(department: legal))
    add_replies(4, reply_of(department: legal))
    admin.send(Server.departments.set_open(legal, false))
    change_reply(lawyer, reply_of(department: legal), reply_of([:work], department: legal))
    _ = release_next(olga)
    expect parts_seen(olga) == ["Legal 5"]
  })
}

test "a change of department while the officer is being asked shows nowhere, and counts"
    with test_tabs {
  play(() => {
    (admin, olga) = (add_departments(), officer("olga"))
    ann = replied("ann", reply_of(department: sales))
    add_replies(4, reply_of(department: sales))
    add_replies(5, reply_of(department: engineering))
    (tab, office) = (olga.open_tab("/"), admin.open_tab("/departments"))
    tab.click("Release batch 1")
    expect tab.is_visible("Release 10 replies as batch 1?")
    before = (tab.texts(css("body")), office.texts(css("body")))
    change_reply(ann, reply_of(department: sales), reply_of(department: legal))
    wait(5s)
    expect (tab.texts(css("body")), office.texts(css("body"))) == before
    tab.click("Release")
    expect parts_seen(olga) == ["Engineering 5, Everyone else 5"]

    expect progress(ann) == :included(1, march(1))
    hers = ann.open_tab("/").screen()
    expect hers.contains("batch 1")
      and not hers.contains("Legal")
      and not hers.contains("Everyone else")
  })
}
