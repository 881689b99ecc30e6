// A sign-in lasts an hour, since leavers hand their laptops back. A scene starts just after 9:00.
import calls { Edit }
import test_tabs
import server/scenarios { wait }
import ./account { signed_in }
import ./batches { shown }
import ./main { play }
import ./people { leaver, officer }
import ./replies { progress, reply_of, send_reply, terms_shown }

with scenarios

test "a laptop that's handed back signed in asks for the leaver's password" with test_tabs {
  play(() => {
    ann = leaver("ann")
    send_reply(ann, reply_of([:pay, :manager]))
    wait(168h)
    tab = ann.open_tab("/")
    expect not tab.is_visible("My manager") and tab.is_visible("Password")
  })
}

test "a sign-in ends after an hour though it's in use, and the reply is unaffected" {
  play(() => {
    (ann, reply) = (leaver("ann"), reply_of([:pay, :manager]))
    changing = Server.replies.change(terms_shown(ann), Edit.of(reply, reply_of([:work])))
    send_reply(ann, reply)
    for pause in [10m, 10m, 10m, 10m, 10m, 9m] {
      wait(pause)
      expect progress(ann) == :held(reply, true)
    }

    wait(2m)
    expect progress(ann) fails e and e.kind is :signed_out
    expect ann.send(changing) fails e and e.kind is :signed_out
    expect ann.send(Server.replies.withdraw()) fails e and e.kind is :signed_out
    expect shown(officer("olga")).ready == 1

    again = signed_in("ann")
    expect progress(again) == :held(reply, true)
    again.send(Server.replies.withdraw())
    expect progress(again) is :unsent
  })
}
