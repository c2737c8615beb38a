import test_tabs { css, wait }
import server/scenarios
import ../../share/classics { copycat, forgiver, tester }
import ../../share/strategy { Row }
import ../helpers/accounts { joined }
import ../main { play }
import ../strategies

test "the workshop starts empty, and draws each strategy that's begun" with scenarios, test_tabs {
  play(() => {
    ann = joined("ann")
    tab = ann.open_tab("/workshop")
    expect tab.has_text(css(".empty"), "You haven't built a strategy yet.")
    tab.click("Start from Forgiver")
    tab.visit("/workshop")
    expect tab.texts(css(".mine h3, .mine p")) == ["Forgiver", "3 states"]
    expect tab.texts(css(".mine .state.share .name")) == ["Friendly", "Wary"]
    expect tab.texts(css(".mine .state.grab .name")) == ["Cross"]
    expect tab.attribute(css(".mine svg"), "aria-label")
      == "A shares, then A after a share and B after a grab. B shares, then A after a share and C after a grab. C grabs, then A after a share and C after a grab."
    expect ann.send(Server.strategies.mine()).map(it => it.strategy) == [forgiver]
  })
}

test "a player builds a strategy state by state, and saves it" with scenarios, test_tabs {
  play(() => {
    ann = joined("ann")
    tab = ann.open_tab("/workshop")
    tab.click("New strategy")
    expect tab.is_disabled("Remove A") and tab.is_disabled("Save")
    tab.type("Name", "Sulker")
    tab.click("Add a state")
    tab.click("Add a state")
    tab.type("Nickname of C", "Sulk")
    tab.click("C grabs")
    tab.type("After A hears a grab", "→ C Sulk")
    tab.type("After C hears a grab", "→ C Sulk")
    expect tab.texts(css("small.warning")) == ["Play never gets from the start to B."]

    tab.click("Remove B")
    expect tab.texts(css("figure .state.grab text")) == ["B", "Sulk", "grabs"]

    // Each state's arrow for a share is drawn before its arrow for a grab.
    expect tab.count(css("figure .arrow.heard-share:nth-child(odd)")) == 2
    expect tab.count(css("figure .arrow.heard-grab:nth-child(even)")) == 2
    expect tab.is_visible("Not saved yet")
    tab.click("Save")
    expect tab.is_visible("Saved") and tab.texts(css("h1")) == ["Sulker"]
    expect ann.send(Server.strategies.mine())[0].strategy.rows == [
      Row { move: :share, after_share: 0, after_grab: 1 },
      Row { move: :grab, after_share: 0, after_grab: 1, nickname: "Sulk" },
    ]
  })
}

test "a ninth state and a blank name are refused, and changes can be undone"
    with scenarios, test_tabs {
  play(() => {
    tab = joined("ann").open_tab("/workshop")
    tab.click("Start from Copycat")
    tab.click("Start in B")
    expect tab.value("Nickname of A") == "Cross"
    for _ in 0..6 { tab.click("Add a state") }
    expect tab.is_disabled("Add a state") and tab.is_visible("8 of 8")
    tab.type("Name", " ")
    tab.click("Save")
    expect tab.is_visible("Enter a name of up to 30 characters.")
    tab.click("Undo changes")
    expect tab.is_visible("Saved")
      and tab.is_visible("2 of 8")
      and tab.value("Nickname of A") == "Friendly"
  })
}

test "a copy is made once though its reply is lost, and can be deleted" with scenarios, test_tabs {
  play(() => {
    ann = joined("ann")
    id = ann.send(Server.strategies.add(copycat))
    tab = ann.open_tab("/workshop/{id}")
    tab.set_network(:lost_reply(1))
    tab.click("Make a copy")
    wait(30s)
    expect ann.send(Server.strategies.mine()).size == 2 and tab.address() != "/workshop/{id}"
    tab.click("Delete")
    tab.click("Delete it")
    expect tab.address() == "/workshop"
    expect ann.send(Server.strategies.mine()).map(it => it.id) == [id]
    expect joined("bo")
      .open_tab("/workshop/{id}")
      .is_visible("That strategy isn't in your workshop. It may have been deleted.")
  })
}

test "a second tab's save is kept beside this one's change to another part"
    with scenarios, test_tabs {
  play(() => {
    ann = joined("ann")
    id = ann.send(Server.strategies.add(copycat))
    (tab, other) = (ann.open_tab("/workshop/{id}"), ann.open_tab("/workshop/{id}"))
    tab.type("Name", "Mirror")
    other.click("Add a state")
    other.click("Save")
    wait(3s)
    expect tab.is_visible("3 of 8") and tab.value("Name") == "Mirror"
    tab.click("Save")
    expect tab.is_visible("Not saved yet")  // The first press only points out the other change.
    wait(1s)
    tab.click("Save")
    saved = ann.send(Server.strategies.one(id)).strategy
    expect saved.name == "Mirror" and saved.rows.size == 3
  })
}

// ## Keeping a player's work

test "a double click on Remove takes just that state" with scenarios, test_tabs {
  play(() => {
    ann = joined("ann")
    tab = ann.open_tab("/workshop/{ann.send(Server.strategies.add(tester))}")
    tab.double_click("Remove B")
    expect tab.texts(css("figure .name")) == ["Poke", "Behave", "Cross"]
  })
}

test "a double click on any of a table's buttons does what one click does"
    with scenarios, test_tabs {
  play(() => {
    ann = joined("ann")
    id = ann.send(Server.strategies.add(tester))
    (once, twice) =
      (ann.open_tab("/workshop/{id}"), ann.open_tab("/workshop/{id}", browser: "phone"))
    button =
      each("Remove A", "Remove C", "Remove D", "Start in B", "Start in D", "B grabs", "Add a state")
    once.click(button)
    twice.double_click(button)
    expect twice.attribute(css("figure svg"), "aria-label")
      == once.attribute(css("figure svg"), "aria-label")
  })
}

test "a copy has the table that's shown, even if the name has been cleared"
    with scenarios, test_tabs {
  play(() => {
    ann = joined("ann")
    tab = ann.open_tab("/workshop/{ann.send(Server.strategies.add(tester))}")
    tab.click("Remove B")
    tab.type("Name", "")
    tab.set_allowed(:dialogs, true)
    tab.click("Make a copy")
    expect ann.send(Server.strategies.mine())
        .map(it => (copy it.strategy.name, it.strategy.rows.size))
      == [("Tester", 3), ("Tester", 4)]
  })
}
