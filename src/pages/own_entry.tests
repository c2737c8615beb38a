// An entry can be a table's only copy, so its owner can always get it back.
import calls { Seen }
import test_tabs { BrowserTab, css, wait }
import server/scenarios { TestClient }
import ../../share/classics { copycat, dove, hawk }
import ../../share/strategy { Strategy }
import ../account { joined, signed_in }
import ../entries { enter_with }
import ../hosting { today_at }
import ../main { play }
import ../people { invited }
import ../results { quiet_cup }
import ../state { Details }
import ../strategies

fn workshop(player: TestClient) -> List<Strategy> {
  player.send(Server.strategies.mine()).map(it => it.strategy)
}

fn delete_latest(player: TestClient) {
  player.send(Server.strategies.delete(Seen.of(player.send(Server.strategies.mine())[0])))
}

fn is_warned(tab: BrowserTab) -> Bool {
  tab.has_text(css("dialog"), "The entered version will be lost unless you copy it")
}

test "a player who has deleted what they entered is warned before withdrawing, and copies it back"
    with scenarios, test_tabs {
  play(() => {
    (ann, bo) = (joined("ann"), joined("bo"))
    id = invited("hal", :host).0.send(Server.hosting.start(quiet_cup))
    enter_with(ann, id, copycat)
    enter_with(bo, id, hawk)
    delete_latest(ann)
    entry = ann.send(Server.entries.mine(id))
    (anns, bos) = (ann.open_tab("/tournaments/{id}"), bo.open_tab("/tournaments/{id}"))
    for tab in [anns, bos] { tab.click("Withdraw") }
    expect is_warned(anns) and not is_warned(bos)

    anns.click("Cancel")
    anns.click("Copy to your workshop")
    expect workshop(ann) == [copycat] and ann.send(Server.entries.mine(id)) == entry
  })
}

test "a tournament's only entrant is shown their table after closing, and copies it if there's room"
    with scenarios, test_tabs {
  play(() => {
    (hal, ann) = (invited("hal", :host).0, joined("ann"))
    id = hal.send(Server.hosting.start(Details { ..quiet_cup, closes_at: today_at("09:02") }))
    enter_with(ann, id, copycat)
    for _ in 0..49 { _ = ann.send(Server.strategies.add(dove)) }
    wait(3m)
    no_matches = "It closed with fewer than two entries, so no matches were played."
    for other in [joined("bo"), hal, signed_in("admin")] {
      theirs = other.open_tab("/tournaments/{id}")
      expect theirs.is_visible(no_matches) and theirs.count(css(".diagram")) == 0
    }

    tab = ann.open_tab("/tournaments/{id}")
    expect tab.is_visible(no_matches) and tab.texts(css(".state .name")) == ["Friendly", "Cross"]
    tab.click("Copy to your workshop")
    expect tab.has_text(css("body"), "You have 50 strategies. Delete one to make room.")
    expect workshop(ann).size == 50

    delete_latest(ann)
    wait(3s)
    tab.click("Copy to your workshop")
    expect workshop(ann).size == 50 and workshop(ann)[0] == copycat
  })
}
