import calls { Edit }
import test_tabs { BrowserTab, css, open_tab, wait }
import server/scenarios
import ../../share/classics { dove, hawk }
import ../../share/strategy { Strategy, StrategyName }
import ../account
import ../helpers/accounts { joined, signed_in }
import ../helpers/club { Club, Night, club }
import ../helpers/season_steps { finish_season, new_season, put_into }
import ../helpers/timing { today_at }
import ../helpers/tournament_steps {
  close_tournament, due_at_ten, enter_with, played_out, quiet_cup,
}
import ../hosting
import ../main { play, play_cramped }
import ../state { Details, Title, UserName }

// A result that's struck out ends in x.
fn rows(tab: BrowserTab) -> List<Text> {
  tab.texts(css(".season-table tbody tr")).map(row => row.replace(" (doesn't count)", "x"))
}

test "a season's screen has its table, and the tournaments that are still to come"
    with scenarios, test_tabs {
  play(() => {
    people = club()
    id = people.season(2)
    (one, two, three) = (people.open(:one, id), people.open(:two, id), people.open(:three, id))
    _ = people.open(:one, each(none, some(people.season(2))))
    tab = people.bo.open_tab("/seasons/{id}")
    expect tab.texts(css("main > header"))
      == ["League A season hosted by hal · Your best 2 results count"]
    expect tab.count(css(".season-table, .leaders")) == 0 and tab.count(css(".to-come li")) == 3

    close_tournament(people.hal, one)
    wait(3s)
    expect tab.texts(css(".to-come li")) == [
      "Two Open until the host closes it You've entered",
      "Three Open until the host closes it You haven't entered yet",
    ]

    close_tournament(people.hal, two)
    close_tournament(people.hal, three)
    wait(3s)
    expect tab.texts(css(".season-table th")) == ["#", "Player", "Total", "Wins", "1", "2", "3"]
    expect tab.texts(css(".titles li")) == ["One", "Two", "Three"]
    expect rows(tab) == [
      "1 cy Hawk 8 2 1x 5 3",
      "2 ann Dove 8 1 3 5 1x",
      "3 bo You Hawk 6 1 5 1 –",
      "4 di Copycat 5 1 – 5 –",
    ]
    expect tab.texts(css(".season-table s")) == ["1", "1"]
    expect tab.texts(css(".leaders")) == ["Leader: cy with Hawk"]
      and tab.count(css(".to-come li")) == 0

    expect people.hal.open_tab("/").texts(css(".leaders")).has("Leader: cy with Hawk")

    tab.click("Two")
    expect tab.address() == "/tournaments/{two}"
    expect open_tab("/seasons/{id}").count(css(".season-table")) == 0
  })
}

test "those who are level at the finish are joint champions" with scenarios, test_tabs {
  play(() => {
    people = club()
    id = people.season(1)
    _ = people.play(:two, id)
    _ = people.play_alone(people.di, id)
    tab = people.bo.open_tab("/seasons/{id}")
    expect tab.texts(css(".leaders")) == ["Joint leaders: ann, cy, and di"]
    finish_season(people.hal, id)
    wait(3s)
    expect tab.texts(css(".leaders")) == ["Joint champions: ann, cy, and di"]
    expect tab.has_text(css("main > header"), "Your best result counts · Finished Mar 1, 2027")
    expect rows(tab) == [
      "1 ann Copycat 5 1 5 –",
      "1 cy Grudger 5 1 5 –",
      "1 di Copycat 5 1 5 –",
      "4 bo You Hawk 1 0 1 –",
    ]
    expect not tab.is_visible("Still to come")
  })
}

test "a season shows a tournament that's waiting for results, and one that gave no points"
    with scenarios, test_tabs {
  play_cramped(today_at("10:00"), () => {
    (admin, ann) = (signed_in("admin"), joined("ann"))
    id = new_season(admin)
    put_into(admin, id, due_at_ten(admin, ann, joined("bo")))
    lonely = Details { ..quiet_cup, title: "Lonely", closes_at: today_at("09:30") }
    enter_with(admin, admin.send(Server.hosting.start(lonely, season_id: id)), dove)
    wait(1h)
    tab = admin.open_tab("/seasons/{id}")
    expect tab.texts(css(".to-come li")) == ["Spring Cup Waiting for results You didn't enter"]
    expect tab.texts(css(".season-table th a, .titles a")) == ["1", "Lonely"]
      and tab.count(css(".leaders")) == 0
    expect tab.has_text(css(".season-table"), "Nobody has points yet")
  })
}

fn week(number: Int) -> Title {
  Title.of("Thursday club night, week {number}") else panic("it's short")
}

// Bo's row is as wide as can be, with the longest names and two digits in every result. Returns the
// ids of the season and its tournaments.
fn play_twenty_weeks(people: Club) -> (Text, List<Text>) {
  widest = Strategy { ..hawk, name: StrategyName.of("W".repeat(30)) else panic("it fits") }
  long_name = UserName.of("W".repeat(100)) else panic("it fits")
  _ = people.bo.send(Server.account.rename(Edit.of("bo", long_name)))
  doves = [copy people.ann, copy people.cy, copy people.di, copy people.hal, joined("eve")]
  entrants = [(copy people.bo, widest)] + doves.map(player => (copy player, dove))
  id = people.season(12)
  weeks = List.filled_by(20, i => {
    played_out(people.hal, Details { ..quiet_cup, title: week(i + 1) }, entrants, season_id: id)
  })

  (id, weeks)
}

// How many of Bo's results are wholly in view.
fn results_in_view(tab: BrowserTab) -> Int {
  frame = tab.bounding_box(css(".season-table"))
  tab.bounding_boxes(css(".season-table tr:has(.me) td:nth-child(n + 5)"))
    .count(cell => cell.x + cell.width <= frame.x + frame.width)
}

test "20 columns are numbered, most fit a laptop, and a phone keeps each row's player in view"
    with scenarios, test_tabs {
  set_time_limit(2m)
  play(() => {
    people = club()
    (id, weeks) = play_twenty_weeks(people)
    tab = people.bo.open_tab("/seasons/{id}")
    expect tab.texts(css(".season-table th a")) == List.filled_by(20, i => "{i + 1}")
    expect tab.texts(css("ol.titles a")) == List.filled_by(20, i => Text(week(i + 1)))
    for link in [css(".season-table th a", text: "12"), css(".titles li:nth-child(12) a")] {
      tab.click(link)
      expect tab.address() == "/tournaments/{weeks[11]}"
      tab.back()
    }

    tab.resize(1280, 800)
    expect results_in_view(tab) >= 15

    tab.resize(390, 800)
    expect results_in_view(tab) >= 1
    (name, last) = (css(".season-table tr:has(.me) .player"), css(".season-table th:last-child a"))
    at_first = tab.bounding_box(name)
    expect tab.bounding_box(last).x > 390.0 and not tab.overflows_horizontally(css("html"))

    tab.hover(last)
    expect at_first.x + at_first.width < tab.bounding_box(last).x < 390.0
    expect tab.bounding_box(name).x == at_first.x
  })
}

test "a tournament links to its season, and its standings show the season points"
    with scenarios, test_tabs {
  play(() => {
    people = club()
    id = people.season(2)
    (two, loose) = (people.play(:two, id), people.play(:one, none))
    tab = people.bo.open_tab("/tournaments/{loose}")
    expect not tab.is_visible("Season points") and tab.count(css(".season")) == 0

    tab.visit("/tournaments/{two}")
    tab.resize(390, 800)
    expect tab.texts(css(".standings th")) == ["#", "Player", "Points", "Season points"]
    expect tab.texts(css(".standings td:nth-child(3)")) == ["138", "138", "138", "84"]
    expect tab.texts(css(".standings td:nth-child(4)")) == ["5", "5", "5", "1"]
    expect not tab.overflows_horizontally(css(".standings"))
    tab.click("League")
    expect tab.address() == "/seasons/{id}"
  })
}

test "the home page has each running season's leaders and my place, and then the champions"
    with scenarios, test_tabs {
  play(() => {
    people = club()
    tab = people.cy.open_tab("/")
    expect tab.texts(css("h2")) == ["Results"] and not tab.is_visible("Start a season")

    (spring, summer) = (people.season(2, title: "Spring"), people.season(2, title: "Summer"))
    (autumn, winter) = (people.season(2, title: "Autumn"), people.season(2, title: "Winter"))
    for (night, id) in [
      (Night.one, copy spring),
      (Night.two, copy summer),
      (Night.one, copy autumn),
      (Night.two, autumn),
    ] {
      _ = people.play(night, id)
    }

    _ = people.open(:three, winter)
    for id in [summer, spring] { finish_season(people.hal, id) }
    _ = people.bo.send(Server.account.rename(Edit.of("bo", "Bob")))
    wait(3s)
    expect tab.texts(css("h2")) == ["Seasons", "Results", "Champions"]
    expect tab.texts(css(".seasons li")) == [
      "Winter 0 tournaments so far No points yet",
      "Autumn 2 tournaments so far Leader: ann with Copycat You're 2nd",
      "Spring Mar 1, 2027 · 1 tournament Champion: Bob with Hawk You came 3rd",
      "Summer Mar 1, 2027 · 1 tournament Joint champions: ann, cy, and di You came 1st",
    ]

    expect tab.has_text(css(".open li"), "Part of Winter")
    tab.click("Autumn")
    tab.click("How points are given")
    expect tab.has_text(
      css("#seasons"),
      "1 season point, plus 2 for each entrant with a lower total",
    )

    hals = people.hal.open_tab("/")
    expect hals.count(css(".seasons .badge")) == 0
    hals.click("Start a season")
    expect hals.address() == "/new-season"
  })
}
