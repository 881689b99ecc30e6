import test_tabs { css }
import server/scenarios { anonymous, checkpoint, wait }
import ./helpers { id_of, invited, leaver, mailed_code, next_batch_shown, officer, signed_in }
import ./main { play }
import ./people
import ./reset
import ./roles { Role }

test "an admin invites another, makes them an officer, and disables them"
    with scenarios, test_tabs {
  play(() => {
    (office, since) = (signed_in("admin").open_tab("/people"), checkpoint())
    office.click("Invite")
    office.type("Their name", "ann")
    office.type("Their email", "ann@example.com")
    office.click(test_tabs.role(:radio, "Admin"))
    office.click("Send invitation")
    anonymous().send(Server.reset.set_password(mailed_code("ann", since), "a-password"))

    ann = signed_in("ann")
    expect ann.send(Server.people.list()).size == 2
    expect office.has_text(css("main"), "Invite a personnel officer")
    office.click("Manage ann@example.com")
    office.click("Make an officer")
    expect not office.has_text(css("main"), "Invite a personnel officer")
    expect ann.send(Server.people.list()) fails e and e.kind is :forbidden
    for step in ["Manage ann@example.com", "Disable…", "Disable"] { office.click(step) }
    expect office.texts(css("tbody tr"))
      == ["Admin admin@example.com Admin Active", "ann ann@example.com Personnel officer Disabled"]
    expect ann.send(Server.people.list()) fails e and e.kind is :signed_out
  })
}

test "an admin sends a leaver a new link, and then cancels the invitation"
    with scenarios, test_tabs {
  play(() => {
    (admin, at_first) = (signed_in("admin"), checkpoint())
    admin.send(Server.people.invite("bo", "bo@example.com", :leaver))
    first_code = mailed_code("bo", at_first)
    (office, since) = (admin.open_tab("/"), checkpoint())
    expect office.texts(css("tbody tr"))[1] == "bo bo@example.com Leaver Invited"
    for step in ["Manage bo@example.com", "Send a new link"] { office.click(step) }
    expect office.is_visible("A new link is on its way to bo@example.com.")
    code = mailed_code("bo", since)
    expect code != first_code

    for step in ["Manage bo@example.com", "Cancel the invitation"] { office.click(step) }
    expect office.count(css("tbody tr")) == 1
    expect anonymous().send(Server.reset.set_password(code, "a-password")) fails _
  })
}

test "an officer who is enabled again needs a new sign-in, which then follows her role"
    with scenarios, test_tabs {
  play(() => {
    (earlier, office) = (officer("olga"), signed_in("admin").open_tab("/people"))
    for step in ["Manage olga@example.com", "Disable…", "Disable"] { office.click(step) }
    expect office.has_text(css("main"), "Invite a personnel officer")

    for step in ["Manage olga@example.com", "Enable"] { office.click(step) }
    expect office.texts(css("tbody tr"))[1] == "olga olga@example.com Personnel officer Active"
    expect not office.has_text(css("main"), "Invite a personnel officer")
    expect next_batch_shown(earlier) fails e and e.kind is :signed_out
    olga = signed_in("olga")
    expect next_batch_shown(olga).ready == 0

    for step in ["Manage olga@example.com", "Make an admin"] { office.click(step) }
    expect next_batch_shown(olga) fails e and e.kind is :forbidden
    expect olga.send(Server.people.list()).size == 2
  })
}

test "an invitation's link lasts a week, and a new one replaces it" with scenarios, test_tabs {
  play(() => {
    (admin, at_first) = (signed_in("admin"), checkpoint())
    for name in ["ann", "bo"] {
      admin.send(Server.people.invite(name, "{name}@example.com", :leaver))
    }

    (anns_code, bos_code) = (mailed_code("ann", at_first), mailed_code("bo", at_first))
    wait(167h)
    anonymous().send(Server.reset.set_password(anns_code, "a-password"))
    wait(2h)
    expect anonymous().send(Server.reset.set_password(bos_code, "a-password")) fails e
      and e.message == "This link has been used or has expired."

    (office, since) = (signed_in("admin").open_tab("/people"), checkpoint())
    expect office.texts(css("tbody tr"))[1..]
      == ["ann ann@example.com Leaver Active", "bo bo@example.com Leaver Invited"]
    for step in ["Manage bo@example.com", "Send a new link"] { office.click(step) }
    anonymous().send(Server.reset.set_password(mailed_code("bo", since), "a-password"))
    expect signed_in("bo").send(Server.account.profile()).role is :leaver
  })
}

test "an address whose invitation was canceled can be invited in another role"
    with scenarios, test_tabs {
  play(() => {
    (admin, since) = (signed_in("admin"), checkpoint())
    admin.send(Server.people.invite("bo", "bo@example.com", :officer))
    first_code = mailed_code("bo", since)
    admin.send(Server.people.withdraw(id_of(admin, "bo")))

    bo = leaver("bo")
    expect anonymous().send(Server.reset.set_password(first_code, "another-password")) fails e
      and e.message == "This link has been used or has expired."
    expect bo.open_tab("/").is_visible("Why are you leaving?")
    expect next_batch_shown(bo) fails e and e.kind is :forbidden
  })
}

test "an admin is offered nothing to do to a leaver who has accepted" with scenarios, test_tabs {
  play(() => {
    _ = (leaver("ann"), officer("olga"))
    office = signed_in("admin").open_tab("/people")
    expect office.is_visible("Manage olga@example.com")
    expect office.is_visible("ann@example.com") and not office.is_visible("Manage ann@example.com")
  })
}

test "an officer can't invite a leaver, shut one out, or become an admin" with scenarios {
  play(() => {
    ((olga, olga_id), (_, ann_id)) = (invited("olga", :officer), invited("ann"))
    inviting = Server.people.invite("cy", "cy@example.com", :leaver)
    expect olga.send(inviting) fails e and e.kind is :forbidden
    expect olga.send(Server.people.set_disabled(ann_id, true)) fails e and e.kind is :forbidden
    expect olga.send(Server.people.set_role(olga_id, :admin)) fails e and e.kind is :forbidden
  })
}

test "a leaver's account never gets another role, or the other way round" with scenarios {
  play(() => {
    (admin, (ann, ann_id), (_, olga_id)) =
      (signed_in("admin"), invited("ann"), invited("olga", :officer))
    expect admin.send(Server.people.set_role(ann_id, :officer)) fails e
      and e.message.contains("another address")
    expect admin.send(Server.people.set_role(olga_id, :leaver)) fails e
      and e.message.contains("another address")
    expect admin.send(Server.people.invite("ann", "ann@example.com", :officer)) fails e
      and e.code == "taken"
    expect admin.send(Server.people.send_new_link(ann_id)) fails e and e.code == "taken"
    expect ann.send(Server.account.profile()).role is :leaver
  })
}

test "inviting someone again in another role is refused, and their first link still works"
    with scenarios {
  (first, second) = each((Role.officer, Role.leaver), (Role.leaver, Role.officer))
  play(() => {
    (admin, since) = (signed_in("admin"), checkpoint())
    admin.send(Server.people.invite("bo", "bo@example.com", first))
    code = mailed_code("bo", since)
    expect admin.send(Server.people.invite("bo", "Bo@example.com", second)) fails e
      and e.message.contains("another role")
    anonymous().send(Server.reset.set_password(code, "a-password"))
    expect signed_in("bo").send(Server.account.profile()).role == first
  })
}

test "a late request for a new link doesn't undo a demotion or a cancellation"
    with scenarios, test_tabs {
  is_canceled = each(false, true)
  play(() => {
    (admin, (other, _)) = (signed_in("admin"), invited("ann", :admin))
    admin.send(Server.people.invite("bo", "bo@example.com", :admin))
    (office, bo_id) = (other.open_tab("/people"), id_of(admin, "bo"))
    office.set_network(:late_request(5s))
    for step in ["Manage bo@example.com", "Send a new link"] { office.click(step) }
    if is_canceled {
      admin.send(Server.people.withdraw(bo_id))
    } else {
      admin.send(Server.people.set_role(bo_id, :officer))
    }

    decided = admin.send(Server.people.list())
    wait(20s)
    expect admin.send(Server.people.list()) == decided
  })
}

test "an admin can disable another, even the first, but not themselves" with scenarios {
  play(() => {
    ((ann, ann_id), first) = (invited("ann", :admin), signed_in("admin"))
    ann.send(Server.people.set_disabled(id_of(ann, "admin"), true))
    expect first.send(Server.people.list()) fails e and e.kind is :signed_out
    expect ann.send(Server.people.set_disabled(ann_id, true)) fails e and e.kind is :forbidden
  })
}

// What can happen to Bo's account.
type Step = invite(Role) | new_link | set_role(Role) | set_disabled(Bool) | cancel
type Steps = List<Step> where it.size <= 6

test "whatever an admin does, a role only changes when they move an officer or an admin" (
  first: Role,
  has_accepted: Bool,
  steps: Steps,
) with scenarios {
  set_time_limit(5m)
  play(() => {
    admin = signed_in("admin")
    if has_accepted {
      _ = invited("bo", first)
    } else {
      admin.send(Server.people.invite("bo", "bo@example.com", first))
    }

    id = id_of(admin, "bo")
    var expected = first
    for step in steps {
      answer = match step {
        :invite(role) => admin.post_call(Server.people.invite("bo", "bo@example.com", role))
        :new_link => admin.post_call(Server.people.send_new_link(id))
        :set_role(role) => admin.post_call(Server.people.set_role(id, role))
        :set_disabled(is_disabled) => admin.post_call(Server.people.set_disabled(id, is_disabled))
        :cancel => admin.post_call(Server.people.withdraw(id))
      }

      expect answer.status() < 500
      if step is :set_role(role) and role is not :leaver and first is not :leaver {
        expected = role
      }

      if step is :cancel and not has_accepted { return }
      everyone = admin.send(Server.people.list())
      expect everyone.first_where(it => it.id == id)?.role == expected
    }
  })
}
