// A host's decision goes by how things stood when its confirmation was opened.
import calls { Edit }
import test_tabs { css, wait }
import server/scenarios
import ../../share/classics { copycat, dove, hawk }
import ../helpers/club { Club, club }
import ../helpers/season_steps { league, set_terms }
import ../helpers/timing { Timing }
import ../helpers/tournament_steps {
  close_tournament, enter_with, hosted, quiet_cup, withdraw_entry,
}
import ../hosting
import ../main { play }
import ../results
import ../season_hosting
import ../seasons
import ../state { Details, Terms }
import ../tournaments

const changed = "has changed since"

// Ann and Bo have entered a season's only tournament.
data Evening { people: Club, season_id: Text, id: Text }

fn evening() -> Evening {
  people = club()
  season_id = people.season(2)
  id = hosted(
    people.hal,
    quiet_cup,
    [(people.ann, copycat), (people.bo, hawk)],
    season_id: season_id,
  )
  Evening { people, season_id, id }
}

test "a host who has watched the entries come in closes and finishes at the first try"
    with scenarios, test_tabs {
  play(() => {
    Evening { people, season_id, id } = evening()
    season = people.hal.open_tab("/seasons/{season_id}")
    tab = people.hal.open_tab("/tournaments/{id}")
    season.hide()
    enter_with(people.cy, id, dove)
    wait(1m)
    tab.click("Close and play")
    expect tab.has_text(css("dialog"), "Its 3 entries lock")
    tab.click("Close it")
    expect tab.texts(css(".podium :is(h3, b)")) == ["bo", "128", "ann", "78", "cy", "60"]

    wait(1m)
    season.show()
    season.click("Finish the season")
    season.click("Finish it")
    expect season.texts(css(".leaders")) == ["Champion: bo with Hawk"]
  })
}

test "closing is refused if someone enters once its confirmation is open"
    with scenarios, test_tabs {
  play(() => {
    Evening { people, id, .. } = evening()
    tab = people.hal.open_tab("/tournaments/{id}")
    tab.click("Close and play")
    enter_with(people.cy, id, dove)
    wait(3s)
    expect tab.has_text(css("dialog"), "Its 2 entries lock")
    tab.click("Close it")
    expect tab.has_text(css("body"), changed) and tab.is_visible("Who's in (3)")
    expect people.hal.send(Server.tournaments.one(id)).closed_at is none

    tab.click("Close and play")
    expect tab.has_text(css("dialog"), "Its 3 entries lock")
    tab.click("Close it")
    expect tab.texts(css(".podium h3")) == ["bo", "ann", "cy"]
  })
}

table Decision | button: Str         | accept: Str {
  close        | "Close and play"    | "Close it"
  call_off     | "Call off"          | "Call it off"
  finish       | "Finish the season" | "Finish it"
  delete       | "Delete"            | "Delete it"
}

// Each changes what a decision is about. A swap leaves as many entries or tournaments as there
// were.
type Change = details | one_more | swap | done_and_undone

// The season's tournaments all end up with results if it's to be finished, and otherwise open.
fn Evening.change_season(self, change: Change, is_to_finish: Bool) {
  hal = @people.hal
  if change is :details {
    return set_terms(hal, @season_id, Terms { ..league, title: "Winter" })
  }

  added = @people.open(:three, @season_id)
  wait(1s)
  match change {
    :done_and_undone => hal.send(Server.season_hosting.take_out(@season_id, added))
    _ if is_to_finish => close_tournament(@people.hal, added)
    :swap => hal.send(Server.season_hosting.take_out(@season_id, @id))
    else => {}
  }
}

fn Evening.change_tournament(self, change: Change) {
  if change is :details {
    renaming = Edit.of(quiet_cup, Details { ..quiet_cup, title: "Summer Cup" })
    _ = @people.hal.send(Server.hosting.update(@id, renaming))
    return
  }

  enter_with(@people.cy, @id, dove)
  wait(1s)
  if change is :one_more { return }
  leaver = if change is :swap { @people.bo } else { @people.cy }
  withdraw_entry(leaver, @id)
}

fn Evening.has_had(self, decision: Decision) -> Bool {
  hal = @people.hal
  match decision {
    :close => hal.send(Server.results.outcome(@id)) is not none
    :call_off => hal.send(Server.tournaments.open()).is_empty()
    :finish => hal.send(Server.seasons.one(@season_id)).finished_at is not none
    :delete => hal.send(Server.seasons.run_by_me()).is_empty()
  }
}

test "any decision is refused just if something has changed since its confirmation opened"
    with scenarios, test_tabs {
  (decision, change, timing) = (each(Decision.all), each(Change.all), each(Timing.all))
  is_of_season = decision is :finish | :delete

  // The server goes by how things stand, so only the page can tell that they changed and changed
  // back.
  if change is :done_and_undone and timing is :as_it_is_sent { return }
  play(() => {
    night = evening()
    if decision is :finish { close_tournament(night.people.hal, night.id) }
    tab = night.people.hal.open_tab(
      if is_of_season { "/seasons/{night.season_id}" } else { "/tournaments/{night.id}" }
    )
    for step in Timing.all {
      if step == timing and is_of_season { night.change_season(change, decision is :finish) }
      if step == timing and not is_of_season { night.change_tournament(change) }
      wait(2s)
      match step {
        :before_asking => tab.click(decision.button)
        :while_asking => {
          tab.set_network(:late_request(5s), optional: true)
          tab.click(decision.accept)
        }
        :as_it_is_sent => tab.set_network(:ok)
      }
    }

    wait(5s)
    expect night.has_had(decision) == (timing is :before_asking)
    if timing is :before_asking { return }
    expect tab.has_text(css("body"), changed)
    tab.click(decision.button)
    tab.click(decision.accept)
    expect night.has_had(decision)
  })
}

test "closing isn't refused for a player's work in their workshop, or their replacing an entry"
    with scenarios, test_tabs {
  play(() => {
    Evening { people, id, .. } = evening()
    tab = people.hal.open_tab("/tournaments/{id}")
    tab.click("Close and play")
    enter_with(people.ann, id, dove)
    wait(1m)
    tab.click("Close it")
    expect tab.texts(css(".podium p.muted")) == ["with Hawk", "with Dove"]
  })
}

test "a season isn't finished on a confirmation that names the leader of an older table"
    with scenarios, test_tabs {
  play(() => {
    people = club()
    id = people.season(2)
    _ = people.play(:three, id)
    last = people.open(:one, id)
    tab = people.hal.open_tab("/seasons/{id}")
    tab.hide()
    wait(1m)
    close_tournament(people.hal, last)

    // The rest of the screen catches up before its table does.
    tab.set_network(:late_request(5s), only: "season_table/one")
    tab.show()
    tab.click("Finish the season")
    expect tab.has_text(css("dialog"), "cy becomes champion.")
    if each(false, true) { wait(10s) }
    tab.click("Finish it")
    wait(10s)
    expect people.hal.send(Server.seasons.one(id)).finished_at is none
    expect tab.has_text(css("body"), changed)
  })
}
