import calls { Edit }
import test_tabs { BrowserTab, css, wait }
import server/scenarios
import ../../share/classics { copycat, hawk }
import ../../share/game { Game }
import ../../share/samples { avenger }
import ../helpers/accounts { joined, signed_in }
import ../helpers/timing { today_at }
import ../helpers/tournament_steps { call_off_tournament, cup, quiet_cup }
import ../hosting
import ../main { play }
import ../state { Details }
import ../strategies

// Ann has Copycat open, and also has a Hawk. The open tournament has 10 rounds and no mishearing.
fn anns_bench() -> BrowserTab {
  ann = joined("ann")
  _ = signed_in("admin").send(Server.hosting.start(quiet_cup))
  _ = ann.send(Server.strategies.add(hawk))
  ann.open_tab("/workshop/{ann.send(Server.strategies.add(copycat))}")
}

fn scores(tab: BrowserTab) -> Text {
  tab.texts(css(".practice tbody td")).filter(text => not text.is_empty()).join(" ")
}

test "practice scores follow the table as it's edited" with scenarios, test_tabs {
  play(() => {
    tab = anns_bench()
    expect scores(tab)
      == "Copycat 60 60 0 Forgiver 60 60 0 Grudger 60 60 0 Switcher 60 60 0 Tester 58 58 2 Dove 60 60 0 Hawk 18 28 2 Its twin 60 60 0 Your Hawk 18 28 2"
    expect tab.texts(css(".practice hgroup b")) == ["454"]
    expect tab.count(css(".practice tbody tr:last-child .ribbon rect[y='0']")) == 9

    tab.click("B shares")
    expect scores(tab).ends_with("Your Hawk 0 100 0")
    tab.type("Game to practice", "The usual game")
    expect scores(tab).ends_with("Your Hawk 0 500 0")
  })
}

test "new mishearings give other scores" with scenarios, test_tabs {
  play(() => {
    tab = anns_bench()
    tab.type("Game to practice", "The usual game")
    before = scores(tab)
    tab.click("New mishearings")
    expect scores(tab) != before
  })
}

test "a practice match can be stepped through and played" with scenarios, test_tabs {
  play(() => {
    tab = anns_bench()
    tab.click("Watch against Hawk")
    expect tab.is_visible("You 18–28 Hawk") and tab.is_visible("Second leg: 9–14")
    expect (tab.count(css(".tape .left .grab")), tab.count(css(".tape .right .grab"))) == (9, 10)
    expect tab.texts(css(".turns b, .turns .points small"))
      == ["+0", "0 in this leg", "+5", "5 in this leg"]
    expect tab.texts(css(".state.current .name")) == ["Friendly"]
    expect tab.texts(css(".tallies tbody td")).join(" ")
      == "Both shared 0 0 0 You alone grabbed 0 0 0 Hawk alone grabbed 2 0 10 Both grabbed 18 18 18 Total 20 18 28"

    tab.type("Round", "3")
    expect tab.texts(css(".turns b, .turns .points small"))
      == ["+1", "2 in this leg", "+1", "7 in this leg"]
    expect tab.texts(css(".state.current .name")) == ["Cross"]
    tab.click("Play")
    wait(650ms)
    expect tab.is_visible("Round 5") and tab.count(css(".to-come")) == 5
    wait(5s)
    expect tab.is_visible("Round 10") and tab.is_visible("Play") and tab.is_disabled("Next round")
  })
}

test "in practice too, a feud that flares up again is a misunderstanding"
    with scenarios, test_tabs {
  play(() => {
    ann = joined("ann")
    tab = ann.open_tab("/workshop/{ann.send(Server.strategies.add(avenger))}")
    tab.click("Watch against Copycat")
    reasons = tab.texts(css(".feuds button span"))
    expect reasons[..5] == List.filled(5, "Copycat misheard a share as a grab in round 13.")
    expect reasons.all(reason => reason.contains("misheard"))
    expect tab.count(css(".tape .misunderstanding")) == tab.count(css(".tape .feud"))
  })
}

// ## When the game changes under a player

fn cup_of(rounds: game.RoundCount) -> Details {
  Details { ..cup, game: Game { ..cup.game, rounds } }
}

test "practice goes on with the usual game if its tournament is called off"
    with scenarios, test_tabs {
  play(() => {
    (admin, ann) = (signed_in("admin"), joined("ann"))
    id = admin.send(Server.hosting.start(cup_of(200)))
    tab = ann.open_tab("/workshop/{ann.send(Server.strategies.add(copycat))}")
    tab.click("Watch against Hawk")
    tab.type("Round", "150")
    call_off_tournament(admin, id)
    wait(3s)
    expect tab.count(css(".tape .round")) == 50 and tab.is_visible("Round 1")
    tab.click("Close")
    expect tab.texts(css(".practice option:checked")) == ["The usual game"]
  })
}

type Upset = call_off | close | set_rounds(game.RoundCount)

test "whatever becomes of its tournament, practice shows a round of the game that it names"
    with scenarios, test_tabs {
  set_time_limit(2m)
  play(() => {
    (admin, ann) = (signed_in("admin"), joined("ann"))
    details = Details { ..cup_of(60), closes_at: today_at("10:00") }
    id = admin.send(Server.hosting.start(details))
    wait(59m)
    tab = ann.open_tab("/workshop/{ann.send(Server.strategies.add(copycat))}")
    tab.click("Watch against Hawk")
    tab.type("Round", each("10", "60"))
    if each(false, true) { tab.click("Play") }

    upset = each(Upset.call_off, :close, :set_rounds(10), :set_rounds(59), :set_rounds(70))
    match upset {
      :call_off => call_off_tournament(admin, id)
      :close => wait(1m)
      :set_rounds(rounds) => {
        changed = Details { ..details, game: cup_of(rounds).game }
        _ = admin.send(Server.hosting.update(id, Edit.of(details, changed)))
      }
    }

    wait(3s)
    (name, length) = if upset is :set_rounds(rounds) {
      ("Spring Cup", rounds)
    } else {
      ("The usual game", 50)
    }

    expect tab.count(css(".tape .round")) == length and tab.count(css(".tape .current")) == 1
    expect tab.is_visible("Round {tab.value("Round")}")
    tab.click("Close")
    expect tab.texts(css(".practice option:checked")) == [name]
  })
}
