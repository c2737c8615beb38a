// An entry can be a table's only copy, so its owner can always get it back.
import calls { Edit, Seen }
import test_tabs { BrowserTab, css, wait }
import server/scenarios { TestClient }
import ../../share/classics { copycat, dove, hawk }
import ../../share/game { Game }
import ../../share/strategy { Row, Strategy }
import ../entries
import ../helpers/accounts { invited, joined, signed_in }
import ../helpers/timing { Timing, today_at }
import ../helpers/tournament_steps { enter_with, hosted, quiet_cup }
import ../hosting
import ../main { play, play_cramped }
import ../results
import ../state { Details }
import ../strategies

fn workshop(player: TestClient) -> List<Strategy> {
  player.send(Server.strategies.mine()).map(it => it.strategy)
}

fn delete_latest(player: TestClient) {
  player.send(Server.strategies.delete(Seen.of(player.send(Server.strategies.mine())[0])))
}

fn is_warned(tab: BrowserTab) -> Bool {
  tab.has_text(css("dialog"), "The entered version will be lost unless you copy it")
}

test "a player who has deleted what they entered is warned before withdrawing, and copies it back"
    with scenarios, test_tabs {
  play(() => {
    (ann, bo) = (joined("ann"), joined("bo"))
    id = hosted(invited("hal", :host).0, quiet_cup, [(ann, copycat), (bo, hawk)])
    delete_latest(ann)
    entry = ann.send(Server.entries.mine(id))
    (anns, bos) = (ann.open_tab("/tournaments/{id}"), bo.open_tab("/tournaments/{id}"))
    for tab in [anns, bos] { tab.click("Withdraw") }
    expect is_warned(anns) and not is_warned(bos)

    anns.click("Cancel")
    anns.click("Copy to your workshop")
    expect workshop(ann) == [copycat] and ann.send(Server.entries.mine(id)) == entry
  })
}

test "a player who has copied back what they deleted is still warned before withdrawing"
    with scenarios, test_tabs {
  play(() => {
    (hal, ann) = (invited("hal", :host).0, joined("ann"))
    id = hosted(hal, quiet_cup, [(ann, copycat)])
    delete_latest(ann)
    tab = ann.open_tab("/tournaments/{id}")
    deleted = "You've deleted this from your workshop, but it still plays as it's shown here."
    expect tab.texts(css(".entry .alert")) == [deleted]
    tab.click("Copy to your workshop")
    expect tab.address().starts_with("/workshop/") and workshop(ann) == [copycat]
    tab.back()
    tab.click("Withdraw")
    expect is_warned(tab)
  })
}

test "a tournament's only entrant is shown their table after closing, and copies it if there's room"
    with scenarios, test_tabs {
  play(() => {
    (hal, ann) = (invited("hal", :host).0, joined("ann"))
    id = hal.send(Server.hosting.start(Details { ..quiet_cup, closes_at: today_at("09:02") }))
    enter_with(ann, id, copycat)
    for _ in 0..49 { _ = ann.send(Server.strategies.add(dove)) }
    wait(3m)
    no_matches = "It closed with fewer than two entries, so no matches were played."
    for other in [joined("bo"), hal, signed_in("admin")] {
      theirs = other.open_tab("/tournaments/{id}")
      expect theirs.is_visible(no_matches) and theirs.count(css(".diagram")) == 0
    }

    tab = ann.open_tab("/tournaments/{id}")
    expect tab.is_visible(no_matches) and tab.texts(css(".state .name")) == ["Friendly", "Cross"]
    tab.click("Copy to your workshop")
    expect tab.has_text(css("body"), "You have 50 strategies. Delete one to make room.")
    expect workshop(ann).size == 50

    delete_latest(ann)
    wait(3s)
    tab.click("Copy to your workshop")
    expect workshop(ann).size == 50 and workshop(ann)[0] == copycat
  })
}

// Everything that a tournament's screen can be showing.
type Stage = open | waiting_for_results | closed_with_one_entry | played

test "at every stage, a player sees their own entry's table and no other, and can copy it"
    with scenarios, test_tabs {
  stage = each(Stage.all)
  play_cramped(today_at(if stage is :waiting_for_results { "10:00" } else { "00:00" }), () => {
    (admin, ann, bo) = (signed_in("admin"), joined("ann"), joined("bo"))
    game = Game { ..quiet_cup.game, rounds: 200 }
    id = admin.send(Server.hosting.start(Details {
      ..quiet_cup,
      game,
      closes_at: today_at("10:00"),
    }))

    enter_with(ann, id, copycat)
    if stage is not :closed_with_one_entry { enter_with(bo, id, hawk) }
    delete_latest(ann)
    entry = ann.send(Server.entries.mine(id))
    if stage is not :open { wait(61m) }
    has_results = ann.send(Server.results.outcome(id)) is not none
    expect has_results == (stage is :closed_with_one_entry | :played)

    for other in [admin, bo] {
      expect not other.open_tab("/tournaments/{id}").received_text().contains("Friendly")
    }

    tab = ann.open_tab("/tournaments/{id}")
    expect tab.texts(css(".state .name")) == ["Friendly", "Cross"]
    tab.click("Copy to your workshop")
    expect workshop(ann) == [copycat] and ann.send(Server.entries.mine(id)) == entry
  })
}

// What can become of a strategy once it has been entered.
type Fate = untouched | renamed | rewired | nicknamed | deleted

fn meet(player: TestClient, fate: Fate) {
  var changed = copy copycat
  match fate {
    :untouched => return
    :renamed => changed.name = "Mirror"
    :rewired => changed.rows = [Row { ..copycat.rows[0], after_grab: 0 }, copycat.rows[1]]
    :nicknamed => changed.rows = [Row { ..copycat.rows[0], nickname: "Nice" }, copycat.rows[1]]
    :deleted => return delete_latest(player)
  }

  id = copy player.send(Server.strategies.mine())[0].id
  _ = player.send(Server.strategies.update(id, Edit.of(copycat, changed)))
}

test "renaming a strategy makes its entry an older version, but withdrawing that loses nothing"
    with scenarios, test_tabs {
  play(() => {
    (hal, ann) = (invited("hal", :host).0, joined("ann"))
    id = hosted(hal, quiet_cup, [(ann, copycat)])
    meet(ann, :renamed)
    tab = ann.open_tab("/tournaments/{id}")
    expect tab.has_text(
      css(".entry .alert"),
      "This older version plays unless you update your entry",
    )
    expect tab.is_visible("Update entry")
    tab.click("Open it in the workshop")
    expect tab.texts(css("h1")) == ["Mirror"] and tab.is_visible("An older version is entered.")

    tab.back()
    tab.click("Withdraw")
    expect tab.has_text(css("dialog"), "Withdraw Copycat?")
      and not tab.has_text(css("dialog"), "lost")
  })
}

test "withdrawing warns just when a table would be lost, and never loses one unwarned"
    with scenarios, test_tabs {
  play(() => {
    ann = joined("ann")
    id = signed_in("admin").send(Server.hosting.start(quiet_cup))
    enter_with(ann, id, copycat)
    (fate, timing) = (each(Fate.all), each(Timing.all))
    tab = ann.open_tab("/tournaments/{id}")
    if timing is :before_asking { meet(ann, fate) }
    wait(3s)
    tab.click("Withdraw")
    if timing is :while_asking { meet(ann, fate) }
    wait(3s)
    was_warned = is_warned(tab)
    tab.set_network(:late_request(5s))
    tab.click("Withdraw it")
    if timing is :as_it_is_sent { meet(ann, fate) }
    tab.set_network(:ok)
    wait(10s)

    is_kept = workshop(ann).any(it => it.rows == copycat.rows)
    expect was_warned == (timing is :before_asking and not is_kept)
    expect (ann.send(Server.entries.mine(id)) is none) == (is_kept or was_warned)
    if is_kept or was_warned { return }

    tab.click("Withdraw")
    expect is_warned(tab)
    tab.click("Withdraw it")
    expect ann.send(Server.entries.mine(id)) is none
  })
}
