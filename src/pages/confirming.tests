// A host's decision goes by how things stood when its confirmation was opened.
import test_tabs { css, wait }
import server/scenarios
import ../../share/classics { copycat, dove, hawk }
import ../entries { enter_with }
import ../hosting
import ../main { play }
import ../results { quiet_cup }
import ../season_table { Club, club }
import ../tournaments

const changed = "has changed since"

// Ann and Bo have entered a season's only tournament.
data Evening { people: Club, season_id: Text, id: Text }

fn evening() -> Evening {
  people = club()
  season_id = people.season(2)
  id = people.hal.send(Server.hosting.start(quiet_cup, season_id: season_id))
  enter_with(people.ann, id, copycat)
  enter_with(people.bo, id, hawk)
  Evening { people, season_id, id }
}

test "a host who has watched the entries come in closes and finishes at the first try"
    with scenarios, test_tabs {
  play(() => {
    Evening { people, season_id, id } = evening()
    season = people.hal.open_tab("/seasons/{season_id}")
    tab = people.hal.open_tab("/tournaments/{id}")
    season.hide()
    enter_with(people.cy, id, dove)
    wait(1m)
    tab.click("Close and play")
    expect tab.has_text(css("dialog"), "Its 3 entries lock")
    tab.click("Close it")
    expect tab.texts(css(".podium :is(h3, b)")) == ["bo", "128", "ann", "78", "cy", "60"]

    wait(1m)
    season.show()
    season.click("Finish the season")
    season.click("Finish it")
    expect season.texts(css(".leaders")) == ["Champion: bo with Hawk"]
  })
}

test "closing is refused if someone enters once its confirmation is open"
    with scenarios, test_tabs {
  play(() => {
    Evening { people, id, .. } = evening()
    tab = people.hal.open_tab("/tournaments/{id}")
    tab.click("Close and play")
    enter_with(people.cy, id, dove)
    wait(3s)
    expect tab.has_text(css("dialog"), "Its 2 entries lock")
    tab.click("Close it")
    expect tab.has_text(css("body"), changed) and tab.is_visible("Who's in (3)")
    expect people.hal.send(Server.tournaments.one(id)).closed_at is none

    tab.click("Close and play")
    expect tab.has_text(css("dialog"), "Its 3 entries lock")
    tab.click("Close it")
    expect tab.texts(css(".podium h3")) == ["bo", "ann", "cy"]
  })
}
