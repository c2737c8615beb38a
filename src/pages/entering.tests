import test_tabs { css, wait }
import server/scenarios
import ../../share/classics { copycat, dove, hawk }
import ../entries
import ../helpers/accounts { joined, signed_in }
import ../helpers/tournament_steps { close_tournament, cup, enter_with, hosted }
import ../hosting
import ../main { play }
import ../strategies

test "a player enters, replaces and withdraws, and the host sees only who"
    with scenarios, test_tabs {
  play(() => {
    (admin, ann) = (signed_in("admin"), joined("ann"))
    id = admin.send(Server.hosting.start(cup))
    (tab, hosts) = (ann.open_tab("/tournaments/{id}"), admin.open_tab("/tournaments/{id}"))
    expect tab.is_visible("Build a strategy")
      and tab.is_visible("Nobody has entered yet. It takes two to play.")
    for strategy in [hawk, dove] { _ = ann.send(Server.strategies.add(strategy)) }
    wait(3s)

    tab.click("Enter")
    expect tab.is_visible("You've entered Dove") and tab.is_visible("Entered")
    wait(1s)
    tab.type("Strategy to enter", "Hawk")
    tab.click("Enter instead")
    expect tab.is_visible("You've entered Hawk")
      and tab.texts(css(".entry .state .name")) == ["Greedy"]
    wait(3s)
    expect hosts.is_visible("Who's in (1)") and hosts.texts(css(".entrants .name")) == ["ann"]
    expect not hosts.received_text().contains("Hawk")

    expect ann.open_tab("/").is_visible("You've entered")
    expect admin.open_tab("/").is_visible("You haven't entered yet")

    tab.click("Withdraw")
    tab.click("Withdraw it")
    expect tab.is_visible("Enter a strategy") and tab.is_visible("Who's in (0)")
  })
}

test "a player who edits what they entered is told that the old version plays"
    with scenarios, test_tabs {
  play(() => {
    ann = joined("ann")
    id = signed_in("admin").send(Server.hosting.start(cup))
    tab = ann.open_tab("/workshop/{ann.send(Server.strategies.add(copycat))}")
    tab.click("Enter")
    tab.click("A grabs")
    expect tab.is_visible("Save your changes to enter them.") and not tab.is_visible("Entered")
    tab.click("Save")
    expect tab.is_visible("An older version is entered.")

    tab.visit("/tournaments/{id}")
    expect tab.has_text(css(".entry .alert"), "This older version plays")
      and tab.count(css(".entry .state.grab")) == 1
    tab.click("Update entry")
    expect tab.count(css(".entry .alert")) == 0 and tab.count(css(".entry .state.grab")) == 2
  })
}

test "a player whose entry arrives after closing is told so" with scenarios, test_tabs {
  play(() => {
    (admin, ann) = (signed_in("admin"), joined("ann"))
    id = hosted(admin, cup, [(admin, dove), (joined("bo"), dove)])
    _ = ann.send(Server.strategies.add(hawk))
    tab = ann.open_tab("/tournaments/{id}")
    tab.set_network(:late_request(5s))
    tab.click("Enter")
    close_tournament(admin, id)
    tab.set_network(:ok)
    wait(10s)
    expect tab.has_text(css("body"), "This tournament has closed, so its entries are locked.")
    expect ann.send(Server.entries.mine(id)) is none
  })
}

test "a press that arrives late doesn't replace an entry that was made since"
    with scenarios, test_tabs {
  play(() => {
    ann = joined("ann")
    id = signed_in("admin").send(Server.hosting.start(cup))
    dove_id = ann.send(Server.strategies.add(dove))
    tab = ann.open_tab(each("/tournaments/{id}", "/workshop/{dove_id}"))
    tab.set_network(:late_request(5s))
    tab.click("Enter")
    enter_with(ann, id, hawk)  // on another device
    tab.set_network(:ok)
    wait(10s)
    expect ann.send(Server.entries.mine(id))?.strategy == hawk
    expect tab.has_text(css("body"), "Your entry has changed since you saw it.")

    if tab.is_visible("Strategy to enter") { tab.type("Strategy to enter", "Dove") }
    tab.click("Enter instead")
    expect ann.send(Server.entries.mine(id))?.strategy == dove
  })
}
