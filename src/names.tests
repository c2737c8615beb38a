// No two accounts come to have the same name.
import calls { Edit, ExportCall }
import test_tabs { BrowserTab, css, open_tab }
import server/members
import server/rules
import server/saved_state
import server/scenarios { Call, TestClient, anonymous, checkpoint, kill, main_host, start, wait }
import server/store
import ../share/classics { dove, hawk }
import ../share/joining { anyone_may_join }
import ./account
import ./helpers/accounts { id_of, invited, joined, lets_in, link_from, mailed_code, signed_in }
import ./helpers/timing { has_worked, race }
import ./helpers/tournament_steps { outcome_for, played_out, quiet_cup }
import ./main { play }
import ./people

const taken = "Someone in the club already has that name."

fn renaming(player: TestClient, name: UserName) -> ExportCall<UserName> {
  Server.account.rename(Edit.of(player.send(Server.account.my_name()), name))
}

// Makes a call that asks for a name, and returns whether it was given.
fn grants<T: Owned>(client: TestClient, call: ExportCall<T>) -> Bool {
  _ = client.send(call) catch e {
    expect e.message == taken and e.field == "name"
    return false
  }

  true
}

fn renames(player: TestClient, name: UserName) -> Bool { grants(player, renaming(player, name)) }

fn everyone(staff: TestClient) -> List<Text> { staff.send(Server.people.list()).map(it => it.name) }

test "a player can't rename themselves to the admin's name, or another player's" with scenarios {
  play(() => {
    (_, ann) = (joined("sam"), joined("ann"))
    expect not renames(ann, each("Admin", "sam"))
    expect ann.send(Server.account.my_name()) == "ann"
  })
}

test "names are the same if they differ only in case or spacing" {
  same = each("sam lee", "SAM LEE", " Sam  Lee ", "Sam\tLee", "Sam \u{a0}Lee\u{a0}")
  expect key_of(same) == key_of("Sam Lee")
  expect key_of(each("SamLee", "Sam Le e", "Sam L", "Sám Lee", "Lee Sam")) != key_of("Sam Lee")
  expect key_of(each("ZOË", "Zoe\u{308}")) == key_of("zoë")
}

// The errors that are shown beside the field for a name.
fn error_at_name(tab: BrowserTab) -> List<Text> {
  tab.texts(css(".field:has([name=name]) .field-error, fieldset[name=name] .field-error"))
}

test "a disabled member's name is refused beside the field, to rename, invite or join"
    with scenarios, test_tabs {
  play(() => {
    (admin, (sam, sam_id), ann) = (signed_in("admin"), invited("sam"), joined("ann"))
    expect renames(sam, "Sam Lee")
    admin.send(Server.people.set_disabled(sam_id, true))
    (before, since) = (admin.send(Server.people.list()), checkpoint())

    account = ann.open_tab("/account")
    account.type("Name in the standings", "sam lee")
    account.click("Change name")
    expect error_at_name(account) == [taken]

    office = admin.open_tab("/people")
    office.type("Their name", " Sam  Lee ")
    office.type("Their email", "bo@example.com")
    office.click("Invite")
    expect error_at_name(office) == [taken]
    wait(20s)
    expect since.outgoing_calls("MAIL").is_empty()
    expect admin.send(Server.people.list()) == before
    if not anyone_may_join { return }

    door = open_tab("/")
    door.click("Create an account")
    door.type("Email", "cy@example.com")
    door.type("Name", "SAM LEE")
    door.type("Password", "a-password")
    door.click("Join")
    door.type("Code", mailed_code("cy", since))
    door.click("Join")
    expect error_at_name(door) == [taken] and admin.send(Server.people.list()) == before

    door.type("Name", "Sam L")
    door.click("Join")
    expect door.is_visible("Sign out")
    expect everyone(admin) == ["Admin", "Sam Lee", "ann", "Sam L"]
  })
}

test "someone who is joining can try many names with one code, but none without it" with scenarios {
  play(() => {
    since = checkpoint()
    first =
      anonymous().post_call(Server.account.join("Admin", "cy@example.com", "a-password", none))
    expect has_worked(first) == anyone_may_join and not first.contains(taken)
    if not anyone_may_join { return }

    code = mailed_code("cy", since)
    for _ in 0..20 {
      expect not grants(
        anonymous(),
        Server.account.join("Admin", "cy@example.com", "a-password", code),
      )
    }

    expect grants(anonymous(), Server.account.join("Cy", "cy@example.com", "a-password", code))
    expect signed_in("cy").send(Server.account.my_name()) == "Cy"
  })
}

test "someone may respell their own name, and renaming frees the old one" with scenarios {
  play(() => {
    (sam, ann) = (joined("sam"), joined("ann"))
    expect renames(sam, "Sam L") and renames(sam, "SAM L") and renames(sam, " SAM  L")
    expect not renames(ann, "Sam L")
    expect renames(sam, "Sammy") and renames(ann, "Sam L")
    expect everyone(signed_in("admin")) == ["Admin", "Sammy", "Sam L"]
  })
}

type InvitationEnd = withdrawn | sender_disabled | sender_demoted | sent_under_another_name

test "an invitation holds its name until it ends, and may repeat it" with scenarios {
  play(() => {
    (admin, (hal, hal_id), ann) = (signed_in("admin"), invited("hal", :host), joined("ann"))
    _ = link_from(hal, "kit")
    expect grants(hal, Server.people.invite("KIT", "kit@example.com", :player))
    expect not grants(hal, Server.people.invite("Kit", "other@example.com", :player))
    wait(8 * 24h)
    expect not renames(ann, "Kit")

    admin.send(match each(InvitationEnd.all) {
      :withdrawn => Server.people.withdraw(id_of(admin, "kit"))
      :sender_disabled => Server.people.set_disabled(hal_id, true)
      :sender_demoted => Server.people.set_role(hal_id, :player)
      :sent_under_another_name => Server.people.invite("Kitty", "kit@example.com", :player)
    })

    expect renames(ann, "Kit")
  })
}

test "inviting again under a name that's taken leaves the first invitation as it was"
    with scenarios {
  play(() => {
    (admin, (hal, _)) = (signed_in("admin"), invited("hal", :host))
    link = link_from(hal, "kit")
    before = admin.send(Server.people.list())
    expect not grants(admin, Server.people.invite("Hal", "kit@example.com", :admin))
    expect admin.send(Server.people.list()) == before and lets_in(link)
  })
}

test "if several ask for a free name at once, just one gets it" with scenarios {
  play(() => {
    (admin, ann, bo, since) = (signed_in("admin"), joined("ann"), joined("bo"), checkpoint())
    var calls_at_once: List<Call> = [
      ann.new_call(renaming(ann, "Kit")),
      bo.new_call(renaming(bo, "Kit")),
      admin.new_call(Server.people.invite("kit", "cy@example.com", :player)),
    ]

    if anyone_may_join {
      anonymous().send(Server.account.join("KIT", "di@example.com", "a-password", none))
      joining = Server.account.join("KIT", "di@example.com", "a-password", mailed_code("di", since))
      calls_at_once.push(anonymous().new_call(joining))
    }

    replies = simulate(only: [], () => race(calls_at_once))
    expect replies.count(has_worked) == 1
    expect replies.count(it => it.contains(taken)) == replies.size - 1
    expect everyone(admin).count(it => it.lower_ascii() == "kit") == 1
  })
}

// Starts the server with a new admin's address, and returns the name that they're given.
fn added_at_start(address: Str) -> Text {
  start(["ADMIN_EMAIL={address}@example.com"])
  signed_in(address).send(Server.account.my_name())
}

test "an admin who is added at start-up gets the first free name" with scenarios {
  play(() => {
    expect renames(joined("ann"), " ADMIN  3")
    expect added_at_start("second") == "Admin 2"
    expect added_at_start("third") == "Admin 4"
    expect renames(signed_in("admin"), "Hal")
    expect added_at_start("fourth") == "Admin"
  })
}

// The names as an earlier build saved them, with no rule to keep them apart.
type EarlierState { names: store.Table<Text, UserName> = store.Table() }

EarlierState is store.Tables

EarlierState is saved_state.Stored {
  keeps_members = true

  fn rules(_before: EarlierState, _after: EarlierState, edit _tx: saved_state.Tx) {}
}

// Moves the server to a folder in which such a build has saved Ann and Bo, both as "sam".
fn start_on_earlier_data() {
  earlier = saved_state.Database<EarlierState>.new()
  kill()
  main_host().run_function(() => {
    with saved_state.Store = earlier.open_in("earlier", state.store_options) {
      password = members.hash_password("a-password", earlier)
      earlier.change(rules.no_caller(), (db, tx) => {
        for address in ["ann@example.com", "bo@example.com"] {
          member = members.add_account(edit tx, address, password, earlier)
          members.confirm_address(edit tx, member.id, address, members.allowed_by_app(), earlier)
          db.names.insert(member.id, "sam")
        }
      })
    }
  })

  start(["DATA=earlier"])
}

test "two who already share a name keep it and play, until one renames" with scenarios {
  play(() => {
    start_on_earlier_data()
    (admin, ann, bo) = (signed_in("admin"), signed_in("ann"), signed_in("bo"))
    id = played_out(admin, quiet_cup, [(ann, hawk), (bo, dove)])
    expect outcome_for(admin, id).standings.map(it => it.contestant.player) == ["sam", "sam"]

    expect renames(ann, "Sam") and renames(bo, "Sam B") and not renames(bo, "sam")
    expect outcome_for(admin, id).standings.map(it => it.contestant.player) == ["Sam", "Sam B"]
  })
}
