// A table that isn't saved stays on its device until its owner signs out, and only they see it.
import test_tabs { BrowserTab, css, open_blank_tab, open_tab, wait }
import server/scenarios { TestClient, checkpoint }
import ../../share/classics { tester }
import ../account
import ../helpers/accounts { id_of, joined, mailed_code, sign_in_by_form, signed_in }
import ../main { play }
import ../people
import ../reset
import ../strategies

const without_b: List<Text> = ["Poke", "Behave", "Cross"]

fn states(tab: BrowserTab) -> List<Text> { tab.texts(css("figure .name")) }

// Gives Ann a copy of Tester, and returns its address.
fn copy_tester(ann: TestClient) -> Text { "/workshop/{ann.send(Server.strategies.add(tester))}" }

// Every tab that `open_tab` opens is on one device, and Ann's TestClient is another.
fn open_as(name: Str, address: Str, password: Str = "a-password") -> BrowserTab {
  tab = open_tab(address)
  tab.set_allowed(:dialogs, true)
  sign_in_by_form(tab, name, password)
  tab
}

fn remove_b(tab: BrowserTab) {
  tab.click("Remove B")
  wait(1s)
}

// ## Within a session

test "a table that isn't saved yet lasts through a reload" with scenarios, test_tabs {
  play(() => {
    ann = joined("ann")
    tab = ann.open_tab(copy_tester(ann))
    tab.click("Remove B")
    tab.click("A shares")
    tab.set_allowed(:dialogs, true)  // A phone doesn't ask first.
    tab.reload()
    expect tab.texts(css("figure .state.share .name")) == ["Poke", "Behave"]
    expect tab.is_visible("Not saved yet")
  })
}

// The table as its diagram has it.
fn drawn(tab: BrowserTab) -> (Text?, List<Text>) {
  (tab.attribute(css("figure svg"), "aria-label"), states(tab))
}

type Detour = reload | close_tab | other_screen | make_copy

test "any change to a table is still there after any detour, and can be saved"
    with scenarios, test_tabs {
  play(() => {
    ann = joined("ann")
    address = copy_tester(ann)
    var tab = ann.open_tab(address)
    tab.set_allowed(:dialogs, true)
    tab.click(each("A shares", "Remove B", "Start in C", "Add a state"))
    if each(false, true) {
      tab.type("Nickname of B", "Mine")
      tab.type("After C hears a grab", "→ B Mine")
    }

    built = drawn(tab)
    wait(1s)
    match each(Detour.all) {
      :reload => tab.reload()
      :close_tab => {
        tab.close()
        tab = ann.open_tab(address)
      }
      :other_screen => {
        tab.click("How to play")
        tab.back()
      }
      :make_copy => {
        tab.type("Name", "")
        tab.click("Make a copy")
      }
    }

    expect drawn(tab) == built
    if not tab.is_disabled("Save") { tab.click("Save") }
    expect drawn(ann.open_tab(tab.address(), browser: "phone")) == built
  })
}

test "a table that isn't saved is erased by Undo changes, and by signing out"
    with scenarios, test_tabs {
  play(() => {
    ann = joined("ann")
    address = copy_tester(ann)
    tab = ann.open_tab(address)
    tab.set_allowed(:dialogs, true)
    saved = drawn(tab)
    remove_b(tab)
    if each(true, false) {
      tab.click("Undo changes")
      tab.reload()
    } else {
      tab.click("Sign out")
      sign_in_by_form(tab, "ann", "a-password")
      tab.visit(address)
    }

    expect drawn(tab) == saved and tab.is_visible("Saved")
  })
}

// ## When a session ends

test "a table that isn't saved outlasts a change of password on another device"
    with scenarios, test_tabs {
  play(() => {
    ann = joined("ann")
    address = copy_tester(ann)
    first = open_as("ann", address)
    remove_b(first)
    first.close()
    ann.send(Server.account.change_password("a-password", "another-password"))

    tab = open_as("ann", address, password: "another-password")
    expect states(tab) == without_b and tab.is_visible("Not saved yet")
    tab.click("Save")
    expect tab.is_visible("Saved") and tab.stored_keys(:unsent) == []
    expect tab.texts(css("[role=alert]")) == [] and states(open_tab(address)) == without_b
  })
}

test "a table that isn't saved outlasts its session's 30 days" with scenarios, test_tabs {
  play(() => {
    address = copy_tester(joined("ann"))
    open_as("ann", "/").close()
    wait(29 * 24h + 12h)
    first = open_tab(address)
    remove_b(first)
    first.close()
    wait(20h)

    tab = open_as("ann", address)
    expect states(tab) == without_b and tab.is_visible("Not saved yet")
  })
}

// Every way in which a session ends without its owner's signing out.
type SessionEnd = password_changed | password_reset_here | expired | disabled_for_a_while

// Ends Ann's session on the device. Her password stays the same.
fn end_session(ann: TestClient, how: SessionEnd) {
  match how {
    :password_changed => ann.send(Server.account.change_password("a-password", "a-password"))
    :password_reset_here => {
      since = checkpoint()
      ann.send(Server.reset.send_link("ann@example.com"))
      tab = open_tab("/reset#{mailed_code("ann", since)}")
      tab.type("Password", "a-password")
      tab.click("Set password")
      tab.click("Sign in with it")
      tab.close()
    }
    :expired => wait(31 * 24h)
    :disabled_for_a_while => {
      admin = signed_in("admin")
      for is_disabled in [true, false] {
        admin.send(Server.people.set_disabled(id_of(admin, "ann"), is_disabled))
      }
    }
  }
}

// Ann removes B from Tester and closes the tab, and then her session ends. Returns its address.
fn left_unsaved(how: SessionEnd) -> Text {
  ann = joined("ann")
  address = copy_tester(ann)
  tab = open_as("ann", address)
  remove_b(tab)
  tab.close()
  end_session(ann, how)
  address
}

fn shows_any_of_tester(tab: BrowserTab) -> Bool {
  tab.screen().contains("Tester") or without_b[..2].any(state => tab.screen().contains(state))
}

test "however a session ends, a visitor sees nothing of an unsaved table, and its owner gets it back"
    with scenarios, test_tabs {
  play(() => {
    address = left_unsaved(each(SessionEnd.all))
    tab = open_tab(address)
    expect not shows_any_of_tester(tab)
    tab.visit(each(address, "/"))
    sign_in_by_form(tab, "ann", "a-password")
    tab.visit(address)
    expect states(tab) == without_b and tab.is_visible("Not saved yet")
  })
}

test "a table that's on the screen when its session ends is hidden, and comes back"
    with scenarios, test_tabs {
  play(() => {
    ann = joined("ann")
    address = copy_tester(ann)
    tab = open_as("ann", address)
    remove_b(tab)
    expect shows_any_of_tester(tab)
    end_session(ann, each(SessionEnd.password_changed, :password_reset_here, :disabled_for_a_while))
    wait(5s)
    expect not shows_any_of_tester(tab)
    if each(false, true) { tab.reload() }
    sign_in_by_form(tab, "ann", "a-password")
    expect states(tab) == without_b and tab.is_visible("Not saved yet")
  })
}

test "someone else who signs in on the device sees nothing of an unsaved table"
    with scenarios, test_tabs {
  play(() => {
    _ = joined("bo")
    address = left_unsaved(each(SessionEnd.all))
    tab = open_as(each("bo", "admin"), address)
    expect tab.is_visible("That strategy isn't in your workshop. It may have been deleted.")
    expect not shows_any_of_tester(tab) and tab.stored_keys(:unsent) == []
    tab.visit("/")
    expect tab.is_visible("Sign out") and not shows_any_of_tester(tab)
  })
}

test "someone else who signs in over an unsaved table's screen sees nothing of it"
    with scenarios, test_tabs {
  play(() => {
    (ann, _) = (joined("ann"), joined("bo"))
    address = copy_tester(ann)
    (tab, other) = (open_as("ann", address), open_tab(address))
    remove_b(tab)
    end_session(ann, :password_changed)
    wait(5s)
    sign_in_by_form(tab, "bo", "a-password")
    for bos in [tab, other] {
      expect bos.is_visible("That strategy isn't in your workshop. It may have been deleted.")
      expect not shows_any_of_tester(bos)
    }
  })
}

// ## Signing out

// Where the table is when its owner signs out.
type Whereabouts = on_this_screen | in_another_tab | in_a_closed_tab | on_its_way

test "signing out erases an unsaved table, wherever it is" with scenarios, test_tabs {
  play(() => {
    address = copy_tester(joined("ann"))
    editor = open_as("ann", address)
    remove_b(editor)
    expect editor.stored_keys(:unsent).size == 1
    whereabouts = each(Whereabouts.all)
    tab = if whereabouts is :on_this_screen | :on_its_way { editor } else { open_tab("/") }
    if whereabouts is :in_a_closed_tab { editor.close() }
    if whereabouts is :on_its_way {
      tab.set_network(:offline)
      tab.click("Save")
    }

    tab.click("Sign out")
    wait(each(1s, 1m))  // A sign-out waits for up to 30 seconds for a save.
    tab.close()
    later = open_blank_tab()
    later.set_network(:ok)
    later.visit("/")
    sign_in_by_form(later, "ann", "a-password")
    expect later.stored_keys(:unsent) == []
    later.visit(address)
    expect states(later) == ["Poke", "Listen", "Behave", "Cross"] and later.is_visible("Saved")
  })
}

test "signing out erases an unsaved table from an earlier session" with scenarios, test_tabs {
  play(() => {
    address = left_unsaved(:password_changed)
    tab = open_as("ann", each(address, "/"))
    expect tab.stored_keys(:unsent).size == 1
    tab.click("Sign out")
    sign_in_by_form(tab, "ann", "a-password")
    expect tab.stored_keys(:unsent) == []
    tab.visit(address)
    expect states(tab).size == 4 and tab.is_visible("Saved")
  })
}

test "someone who thinks better of signing out is asked once, and keeps their unsaved table"
    with scenarios, test_tabs {
  play(() => {
    address = copy_tester(joined("ann"))
    tab = open_as("ann", address)
    remove_b(tab)
    tab.set_allowed(:dialogs, false)
    tab.click("Sign out")
    expect tab.browser_messages() == ["Leave without saving this strategy?"]
    expect states(tab) == without_b and tab.stored_keys(:unsent).size == 1

    tab.set_allowed(:dialogs, true)
    is_saved_first = each(false, true)
    if is_saved_first { tab.click("Save") }
    tab.click("Sign out")
    expect tab.is_visible("Sign in")
    expect tab.browser_messages().size == if is_saved_first { 1 } else { 2 }
  })
}
