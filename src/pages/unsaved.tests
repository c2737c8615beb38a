// A table that isn't saved stays on its device until its owner signs out, and only they see it.
import test_tabs { BrowserTab, css, open_tab, wait }
import server/scenarios { TestClient }
import ../../share/classics { tester }
import ../account { joined, sign_in_by_form }
import ../main { play }
import ../strategies

const without_b: List<Text> = ["Poke", "Behave", "Cross"]

fn states(tab: BrowserTab) -> List<Text> { tab.texts(css("figure .name")) }

// Gives Ann a copy of Tester, and returns its address.
fn copy_tester(ann: TestClient) -> Text { "/workshop/{ann.send(Server.strategies.add(tester))}" }

// Every tab that `open_tab` opens is on one device, and Ann's TestClient is another.
fn open_as(name: Str, address: Str, password: Str = "a-password") -> BrowserTab {
  tab = open_tab(address)
  tab.set_allowed(:dialogs, true)
  sign_in_by_form(tab, name, password)
  tab
}

fn remove_b(tab: BrowserTab) {
  tab.click("Remove B")
  wait(1s)
}

test "a table that isn't saved outlasts a change of password on another device"
    with scenarios, test_tabs {
  play(() => {
    ann = joined("ann")
    address = copy_tester(ann)
    first = open_as("ann", address)
    remove_b(first)
    first.close()
    ann.send(Server.account.change_password("a-password", "another-password"))

    tab = open_as("ann", address, password: "another-password")
    expect states(tab) == without_b and tab.is_visible("Not saved yet")
    tab.click("Save")
    expect tab.is_visible("Saved") and tab.stored_keys(:unsent) == []
    expect tab.texts(css("[role=alert]")) == [] and states(open_tab(address)) == without_b
  })
}

test "a table that isn't saved outlasts its session's 30 days" with scenarios, test_tabs {
  play(() => {
    address = copy_tester(joined("ann"))
    open_as("ann", "/").close()
    wait(29 * 24h + 12h)
    first = open_tab(address)
    remove_b(first)
    first.close()
    wait(20h)

    tab = open_as("ann", address)
    expect states(tab) == without_b and tab.is_visible("Not saved yet")
  })
}
