import test_tabs { css }
import server/scenarios { anonymous, checkpoint, stored_rows }
import ./account
import ./helpers/accounts { id_of, invited, joined, mailed_code, signed_in }
import ./helpers/timing { has_worked, race }
import ./main { play }
import ./people
import ./reset

test "an admin invites someone as a host, demotes them, and disables them"
    with scenarios, test_tabs {
  play(() => {
    (office, since) = (signed_in("admin").open_tab("/account"), checkpoint())
    office.click("People")
    office.type("Their name", "ann")
    office.type("Their email", "ann@example.com")
    office.type("Their role", "host")
    office.click("Invite")
    anonymous().send(Server.reset.set_password(mailed_code("ann", since), "a-password"))

    ann = signed_in("ann")
    expect ann.send(Server.people.list()).size == 2
    office.click("Make ann@example.com player")
    expect ann.send(Server.people.list()) fails e and e.kind is :forbidden
    office.click("Disable ann@example.com")
    expect ann.send(Server.people.list()) fails e and e.kind is :signed_out
  })
}

test "withdrawing an invitation ends its link, and frees its address" with scenarios, test_tabs {
  play(() => {
    (hal, since) = (invited("hal", :host).0, checkpoint())
    hal.send(Server.people.invite("Ann", "ann@example.com", :player))
    (code, ann_id) = (mailed_code("ann", since), id_of(hal, "ann"))

    office = hal.open_tab("/people")
    expect not office.is_visible("Delete hal@example.com")
    office.click("Delete ann@example.com")
    expect office.count(css("main li")) == 2 and not office.screen().contains("ann@example.com")
    expect stored_rows("names").size == 2
      and not stored_rows("names").any(row => row.key.contains(ann_id))
    expect anonymous().send(Server.reset.set_password(code, "a-password")) fails e
      and e.kind is :invalid

    expect joined("ann").send(Server.account.my_name()) == "ann"
  })
}

test "an invitation can't be withdrawn once it's accepted, or by someone who doesn't outrank it"
    with scenarios {
  play(() => {
    (admin, (hal, _), (ann, ann_id)) = (signed_in("admin"), invited("hal", :host), invited("ann"))
    for staff in [copy admin, copy hal] {
      expect staff.post_call(Server.people.withdraw(ann_id)).status() == 409
    }

    expect ann.send(Server.account.my_name()) == "ann"

    admin.send(Server.people.invite("Ivy", "ivy@example.com", :host))
    withdrawing = Server.people.withdraw(id_of(admin, "ivy"))
    for outsider in [ann, hal] {
      expect outsider.send(withdrawing) fails e and e.kind is :forbidden
    }

    expect admin.send(Server.people.list()).any(it => it.name == "Ivy" and it.is_invited)
  })
}

test "if an invitation is accepted as it's withdrawn, just one of those happens" with scenarios {
  play(() => {
    (admin, since) = (signed_in("admin"), checkpoint())
    admin.send(Server.people.invite("Ann", "ann@example.com", :player))
    calls_at_once = [
      anonymous().new_call(Server.reset.set_password(mailed_code("ann", since), "a-password")),
      admin.new_call(Server.people.withdraw(id_of(admin, "ann"))),
    ]

    worked = simulate(only: [], () => race(calls_at_once)).map(has_worked)
    expect worked[0] != worked[1]
    expect admin.send(Server.people.list()).any(it => it.name == "Ann") == worked[0]
  })
}

test "a host can't give a role, or change another host or an admin" with scenarios {
  play(() => {
    ((ann, _), _) = (invited("ann", :host), invited("bo", :host))
    inviting = Server.people.invite("cy", "cy@example.com", :host)
    expect ann.send(inviting) fails e and e.kind is :forbidden
    for person in ann.send(Server.people.list()) {
      expect ann.send(Server.people.set_disabled(person.id, true)) fails e and e.kind is :forbidden
    }
  })
}

test "an admin can disable another, even the first, but not themselves" with scenarios {
  play(() => {
    ((ann, ann_id), first) = (invited("ann", :admin), signed_in("admin"))
    ann.send(Server.people.set_disabled(id_of(ann, "admin"), true))
    expect first.send(Server.people.list()) fails e and e.kind is :signed_out
    expect ann.send(Server.people.set_disabled(ann_id, true)) fails e and e.kind is :forbidden
  })
}
