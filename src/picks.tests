// The department that a leaver picks.
import server/scenarios { TestClient }
import ./batches { release_next, replied }
import ./departments { add_departments, engineering, legal, sales }
import ./main { play }
import ./people { leaver, officer }
import ./replies { Reply, change_reply, progress, reply_of, send_reply }

with scenarios

fn without_a_pick() -> Reply { Reply { ..reply_of(), department: none } }

fn offered_to(author: TestClient) -> List<Text> {
  author.send(Server.replies.mine()).departments.map(it => it.name)
}

test "while a department is open, a leaver has to pick an open one or not to say" {
  play(() => {
    add_departments().send(Server.departments.set_open(legal, false))
    (ann, bo) = (leaver("ann"), leaver("bo"))
    expect offered_to(ann) == ["Sales", "Engineering"]
    expect send_reply(ann, without_a_pick()) fails e and e.message.contains("Pick a department")
    for number in [legal, 0, 4] {
      expect send_reply(ann, reply_of(department: number)) fails e
        and e.message.contains("Pick again")
    }

    send_reply(ann, reply_of(department: engineering))
    send_reply(bo, reply_of())
    expect progress(ann) == :held(reply_of(department: engineering), true)
    expect progress(bo) == :held(reply_of(), true)
  })
}

test "with none open, a new reply counts as not saying" {
  play(() => {
    (ann, bo) = (leaver("ann"), leaver("bo"))
    send_reply(ann, without_a_pick())
    add_departments(["Sales"]).send(Server.departments.set_open(sales, false))
    expect offered_to(bo).is_empty()
    send_reply(bo, without_a_pick())
    for author in [ann, bo] {
      expect progress(author) is :held(reply, _) and reply.department is some(:rather_not_say)
    }
  })
}

test "a reply keeps a department that closes, until its author picks another or withdraws" {
  play(() => {
    admin = add_departments()
    (first, second) =
      (reply_of(department: legal), reply_of([:work], :no, day: 9, department: legal))
    [ann, bo] = replied(["ann", "bo"], first) else panic("there are two")
    admin.send(Server.departments.set_open(legal, false))
    change_reply(ann, first, second)
    expect change_reply(ann, second, without_a_pick()) fails e and e.message.contains("Pick a")
    expect progress(ann) == :held(second, false) and offered_to(ann).has("Legal")

    change_reply(ann, second, reply_of(department: sales))
    expect change_reply(ann, reply_of(department: sales), first) fails e
      and e.message.contains("Pick again")
    bo.send(Server.replies.withdraw())
    expect send_reply(bo, first) fails e and e.message.contains("Pick again")
    expect not offered_to(ann).has("Legal") and not offered_to(bo).has("Legal")
  })
}

test "a release deletes a reply's department with its other answers" {
  play(() => {
    admin = add_departments()
    authors = replied(["a", "b", "c", "d", "e"], reply_of(department: legal))
    admin.send(Server.departments.set_open(legal, false))
    _ = release_next(officer("olga"))
    expect scenarios.stored_rows("answers").is_empty() and not offered_to(authors[0]).has("Legal")
  })
}
