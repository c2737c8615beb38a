// What becomes of an invitation when whoever sent it is disabled or demoted.
import test_tabs { css }
import server/rules
import server/saved_state
import server/scenarios { TestClient, anonymous, checkpoint, kill, main_host, start, wait }
import ./account
import ./helpers/accounts { id_of, invited, lets_in, link_from, mailed_code, signed_in }
import ./helpers/timing { has_worked, race }
import ./main { play }
import ./people
import ./reset
import ./roles { Role }
import ./state { database, store_options }

test "an admin who is removed can't come back by their own invitation" with scenarios {
  play(() => {
    (admin, (eve, eve_id)) = (signed_in("admin"), invited("eve", :admin))
    link = link_from(eve, "eve2", :admin)
    admin.send(
      each(Server.people.set_disabled(eve_id, true), Server.people.set_role(eve_id, :player))
    )

    expect not lets_in(link)
  })
}

test "disabling someone ends what they have out for good, but not what was accepted"
    with scenarios {
  play(() => {
    (admin, (eve, eve_id)) = (signed_in("admin"), invited("eve", :admin))
    link = link_from(eve, "a", :admin)
    expect lets_in(link_from(eve, "b"))
    kill()
    start([])

    admin.send(Server.people.set_disabled(eve_id, true))
    expect not lets_in(link)
    expect admin.send(Server.people.list()).map(it => it.name) == ["Admin", "eve", "b"]
    expect signed_in("b").send(Server.account.my_name()) == "b"

    admin.send(Server.people.set_disabled(eve_id, false))
    expect not lets_in(link)
    afresh = link_from(admin, "a")
    expect not lets_in(link) and lets_in(afresh)
  })
}

test "People says how many invitations each person has out" with scenarios, test_tabs {
  play(() => {
    (eve, office) = (invited("eve", :admin).0, signed_in("admin").open_tab("/people"))
    expect office.texts(css("main li small")) == ["admin", "admin"]
    _ = link_from(eve, "a", :admin)
    link = link_from(eve, "b")
    office.reload()
    expect office.texts(css("main li small"))
      == ["admin", "admin, 2 invitations out", "admin, invited", "player, invited"]

    expect lets_in(link)
    wait(5s)
    expect office.texts(css("main li small"))
      == ["admin", "admin, 1 invitation out", "admin, invited", "player"]
    office.click("Disable eve@example.com")
    expect office.texts(css("main li small")) == ["admin", "admin", "player"]
  })
}

test "any lower role ends someone's invitations, and no other does" with scenarios {
  play(() => {
    (was, now) = (each(Role.host, :admin), each(Role.all))
    (admin, (eve, eve_id)) = (signed_in("admin"), invited("eve", was))
    link = link_from(eve, "c")
    admin.send(Server.people.set_role(eve_id, now))
    expect lets_in(link) == (now == was or now is :admin)
  })
}

test "an invitation belongs to whoever sent it last" with scenarios {
  play(() => {
    ((hal, hal_id), (ivy, ivy_id)) = (invited("hal", :host), invited("ivy", :admin))
    (first, second) = (link_from(hal, "e"), link_from(ivy, "e"))
    leaver_id = each(hal_id, ivy_id)
    signed_in("admin").send(Server.people.set_disabled(leaver_id, true))
    expect not lets_in(first)
    expect lets_in(second) == (leaver_id == hal_id)
  })
}

test "an invitation with no known sender is left alone, until it's sent again" with scenarios {
  play(() => {
    (admin, (eve, eve_id)) = (signed_in("admin"), invited("eve", :admin))
    link = link_from(eve, "a")
    _ = link_from(eve, "b")

    // This leaves the two as an earlier build saved them.
    kill()
    main_host().run_function(() => {
      with saved_state.Store = database.open(store_options) {
        database.change(rules.no_caller(), (db, _) => { _ = db.invitations.remove_range(:all) })
      }
    })

    start([])
    sent_again = link_from(eve, "b")
    expect admin.send(Server.people.list()).map(it => it.invitations_out) == [0, 1, 0, 0]
    admin.send(Server.people.set_disabled(eve_id, true))
    expect lets_in(link) and not lets_in(sent_again)
  })
}

test "if an invitation is accepted as its sender is disabled, it either counts or ends"
    with scenarios {
  play(() => {
    (admin, (eve, eve_id)) = (signed_in("admin"), invited("eve", :admin))
    calls_at_once = [
      anonymous().new_call(Server.reset.set_password(link_from(eve, "a"), "a-password")),
      admin.new_call(Server.people.set_disabled(eve_id, true)),
    ]

    worked = simulate(only: [], () => race(calls_at_once)).map(has_worked)
    listed = admin.send(Server.people.list()).first_where(it => it.email == "a@example.com")
    expect worked[1]
    expect listed.map(it => (it.name, it.is_invited)) == if worked[0] { ("a", false) } else { none }
  })
}

test "an invitation that's sent as its sender is removed lets nobody in" with scenarios {
  play(() => {
    (admin, (eve, eve_id), since) = (signed_in("admin"), invited("eve", :admin), checkpoint())
    calls_at_once = [
      eve.new_call(Server.people.invite("eve2", "eve2@example.com", :admin)),
      admin.new_call(
        each(Server.people.set_disabled(eve_id, true), Server.people.set_role(eve_id, :host))
      ),
    ]

    replies = simulate(only: [], () => race(calls_at_once))
    expect has_worked(replies[1]) and replies[0].status() < 500
    expect admin.send(Server.people.list()).map(it => it.name) == ["Admin", "eve"]
    wait(20s)
    expect since.outgoing_calls("MAIL").is_empty() or not lets_in(mailed_code("eve2", since))
  })
}

// ## The limit

const too_many =
  "You can't have over 1,000 invitations out. Delete one, or wait until one is accepted."

fn inviting(sender: TestClient, name: Str) {
  sender.send(Server.people.invite(name, "{name}@example.com", :player))
}

test "nobody has over 1,000 invitations out, but anyone can send their own again" with scenarios {
  set_time_limit(5m)
  play(() => {
    ((hal, _), (ida, _)) = (invited("hal", :host), invited("ida", :host))
    (idas, _) = (link_from(ida, "ann"), link_from(hal, "bo"))
    for i in 0..998 { inviting(hal, "guest{i}") }

    // Of two at once for the last place, one gets it.
    calls_at_once = ["cy", "di"].map(
      name => hal.new_call(Server.people.invite(name, "{name}@example.com", :player))
    )
    replies = race(calls_at_once)
    expect replies.count(has_worked) == 1 and replies.any(it => it.contains(too_many))
    wait(10m)

    (everyone, since) = (ida.send(Server.people.list()), checkpoint())
    expect everyone.map(it => it.invitations_out).filter(count => count > 0) == [1000, 1]
    for name in ["ed", "ann"] { expect inviting(hal, name) fails e and e.message == too_many }
    wait(1m)
    expect ida.send(Server.people.list()) == everyone and since.outgoing_calls("MAIL").is_empty()
    expect lets_in(idas) and lets_in(link_from(ida, "ed"))

    expect lets_in(link_from(hal, "bo"))
    inviting(hal, "flo")
    expect inviting(hal, "gus") fails e and e.message == too_many
    hal.send(Server.people.withdraw(id_of(hal, "flo")))
    inviting(hal, "gus")
  })
}

// ## A model, from the rules in NOTES.md

type Sender = eve | hal
type Guest = ann | bo | cy

type Step =
  | invite(Sender, Guest, Role)
  | accept(Guest)
  | withdraw(Guest)
  | give_guest_role(Guest, Role)
  | disable_guest(Guest)
  | give_role(Sender, Role)
  | disable(Sender)
  | enable(Sender)
  | restart

type Steps = List<Step> where it.size <= 12

data Account { client: TestClient, id: Text, role: Role, is_disabled: Bool = false }
data Sent { guest: Guest, sender: Sender, role: Role, link: Text, is_disabled: Bool = false }

type Model {
  admin: TestClient,
  senders: List<Account>,
  out: List<Sent> = [],
  accepted: List<Guest> = [],
  links: List<Text> = [],  // all that were ever mailed
}

fn Model.sent_to(self, guest: Guest) -> Sent? { @out.first_where(it => it.guest == guest) }

fn Model.invite(edit self, sender: Sender, guest: Guest, role: Role) {
  (account, earlier) = (copy @senders[Int(sender)], @sent_to(guest))
  may_send = not account.is_disabled
    and not @accepted.has(guest)
    and earlier?.is_disabled != true
    and match account.role {
      :player => false
      :host => role is :player and (earlier?.role else :player) is :player
      :admin => true
    }

  if not may_send {
    inviting = Server.people.invite(guest.name, "{guest.name}@example.com", role)
    expect 400 <= account.client.post_call(inviting).status() < 500
    return
  }

  link = link_from(account.client, guest.name, role)
  @out.retain(it => it.guest != guest)
  @out.push(Sent { guest, sender, role, link })
  @links.push(link)
}

fn Model.take_step(edit self, step: Step) {
  match step {
    :invite(sender, guest, role) => @invite(sender, guest, role)
    :accept(guest) => if @sent_to(guest) is some(sent) {
      expect lets_in(sent.link) == not sent.is_disabled
      if not sent.is_disabled {
        @out.retain(it => it.guest != guest)
        @accepted.push(guest)
      }
    }
    :withdraw(guest) => if @sent_to(guest) is not none {
      @admin.send(Server.people.withdraw(id_of(@admin, guest.name)))
      @out.retain(it => it.guest != guest)
    }
    :give_guest_role(guest, role) => if @out.find_where(it => it.guest == guest) is some(i) {
      @admin.send(Server.people.set_role(id_of(@admin, guest.name), role))
      @out[i].role = role
    }
    :disable_guest(guest) => if @out.find_where(it => it.guest == guest) is some(i) {
      @admin.send(Server.people.set_disabled(id_of(@admin, guest.name), true))
      @out[i].is_disabled = true
    }
    :give_role(sender, role) => {
      @admin.send(Server.people.set_role(@senders[Int(sender)].id, role))
      if Int(role) < Int(@senders[Int(sender)].role) { @out.retain(it => it.sender != sender) }
      @senders[Int(sender)].role = role
    }
    :disable(sender) => {
      @admin.send(Server.people.set_disabled(@senders[Int(sender)].id, true))
      @out.retain(it => it.sender != sender)
      @senders[Int(sender)].is_disabled = true
    }
    :enable(sender) => {
      @admin.send(Server.people.set_disabled(@senders[Int(sender)].id, false))
      @senders[Int(sender)].is_disabled = false
      @senders[Int(sender)].client = signed_in(sender.name)
    }
    :restart => {
      kill()
      start([])
    }
  }
}

fn Model.check_people(self) {
  people = @admin.send(Server.people.list())
  expect people.filter(it => it.is_invited).map(it => it.name).sorted()
    == @out.map(it => Text(it.guest.name)).sorted()
  expect people.filter(it => not it.is_invited).map(it => it.name).sorted()
    == (@accepted.map(it => Text(it.name)) + ["Admin", "eve", "hal"]).sorted()
  for person in people {
    expect person.invitations_out == @out.count(it => it.sender.name == person.name)
  }
}

test "whatever happens to the senders, just the invitations that should last do" (steps: Steps)
    with scenarios {
  set_time_limit(5m)
  play(() => {
    senders = [("eve", Role.admin), ("hal", Role.host)].map(((name, role)) => {
      (client, id) = invited(name, role)
      Account { client, id, role }
    })

    var model = Model { admin: signed_in("admin"), senders }
    model.invite(:eve, :ann, :admin)
    model.invite(:hal, :bo, :player)
    for step in steps {
      model.take_step(step)
      model.check_people()
    }

    for link in model.links {
      expect lets_in(link) == model.out.any(it => it.link == link and not it.is_disabled)
    }
  })
}
