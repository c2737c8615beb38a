import test_tabs { BrowserTab, css, wait }
import server/scenarios { TestClient, kill, start }
import ../../share/classics { copycat, dove, forgiver, grudger, hawk, switcher, tester }
import ../../share/game { Game }
import ../../share/samples { avenger, late_hawk }
import ../../share/strategy { Strategy }
import ../helpers/accounts { joined, signed_in }
import ../helpers/club { Club, club }
import ../helpers/timing { today_at }
import ../helpers/tournament_steps {
  cup, due_at_ten, enter_with, hosted, outcome_for, played_by, played_out, quiet_cup,
}
import ../hosting
import ../main { play, play_cramped }
import ../results
import ../state { Details, Title }
import ../strategies

// The cells of the row that has this text in it.
fn row(tab: BrowserTab, table: Str, text: Str) -> Text {
  tab.texts(css("{table} tbody tr")).first_where(it => it.contains(text)) else "no such row"
}

test "the podium and the standings show each player's figures" with scenarios, test_tabs {
  play(() => {
    (id, players) =
      played_by(quiet_cup, [("ann", copycat), ("bo", hawk), ("cy", dove), ("di", grudger)])
    tab = players[2].open_tab("/")
    expect tab.texts(css(".finished small")) == ["Mar 1, 2027 · 4 entries"]
    expect tab.is_visible("bo won with Hawk") and tab.is_visible("You came 4th")
    tab.click("Spring Cup")
    expect tab.address() == "/tournaments/{id}"
    expect tab.texts(css(".podium .place")) == ["1st", "Joint 2nd"]
    expect tab.texts(css(".podium h3")).sorted() == ["ann", "bo", "di"]
    expect tab.texts(css(".podium .score")) == ["156 points", "138 points"]

    // Each played 60 rounds. Copycat shared in 40 of them, and in the first of each leg with Hawk.
    expect row(tab, ".standings", "Hawk") == "1 bo Hawk 156 2.60 0% 4 0"
    expect row(tab, ".standings", "Copycat") == "2 ann Copycat 138 2.30 70% 2 0"
    expect row(tab, ".standings", "Dove") == "4 cy You Dove 120 2.00 100% 0 0"
  })
}

test "when four tie, the podium names three of them and the home page counts them"
    with scenarios, test_tabs {
  play(() => {
    Club { hal, ann, bo, cy, di } = club()
    _ = played_out(hal, quiet_cup, [(ann, dove), (bo, dove), (cy, dove), (di, dove)])
    tab = ann.open_tab("/")
    expect tab.texts(css(".winners")) == ["4 players tied"]
    tab.click("Spring Cup")
    expect tab.count(css(".podium .card")) == 1
      and tab.texts(css(".podium .place")) == ["Joint 1st"]
    named = tab.texts(css(".podium h3"))
    expect named.size == 3 and ["ann", "bo", "cy", "di"].count(name => named.has(name)) == 3
    expect tab.texts(css(".podium .card > p")) == ["and 1 more", "180 points"]
  })
}

test "the home page lists the latest ten results, and the rest are a press away"
    with scenarios, test_tabs {
  play(() => {
    Club { hal, ann, bo, .. } = club()
    titles = List.filled_by(11, i => Title.of("Week {i + 1}") else panic("it's short"))
    for title in titles {
      _ = played_out(hal, Details { ..quiet_cup, title }, [(ann, dove), (bo, hawk)])
    }

    tab = ann.open_tab("/")
    expect tab.texts(css(".finished a")) == List.filled_by(10, i => "Week {11 - i}")
    expect tab.is_visible("Older results") and not tab.is_visible("Latest results")
    tab.click("Older results")
    expect tab.texts(css(".finished a")) == ["Week 1"]
    expect tab.is_visible("Latest results") and not tab.is_visible("Older results")
  })
}

// What the bar in this row of the standings says, and the class and style of what fills it.
fn bar(tab: BrowserTab, position: Int) -> Text {
  whole = ".standings tbody tr:nth-child({position}) .bar"
  label = tab.attribute(css(whole), "aria-label") else panic("each has one")
  sides = ["above", "below"].filter(side => tab.count(css("{whole} > .{side}")) == 1)
  [side] = sides else return label
  width = tab.attribute(css("{whole} > span"), "style") else panic("each has one")
  "{label}: {side} {width.words().list()[1].replace(";", "")}"
}

test "the standings' bars show how far each total is from the average" with scenarios, test_tabs {
  play(() => {
    // The totals are 128, 78 and 60.
    (id, players) = played_by(quiet_cup, [("ann", copycat), ("bo", hawk), ("cy", dove)])
    tab = players[0].open_tab("/tournaments/{id}")
    expect tab.has_text(css(".about-bars"), "the average of 88.7.")
    expect [1, 2, 3].map(position => bar(tab, position)) == [
      "39.3 above average: above 50%",
      "10.7 below average: below 14%",
      "28.7 below average: below 36%",
    ]

    // Here the last is furthest from it, with 56 to the others' 78.
    (other, _) = played_by(quiet_cup, [("di", copycat), ("ed", hawk), ("flo", grudger)])
    tab.visit("/tournaments/{other}")
    expect [1, 3].map(position => bar(tab, position))
      == ["7.3 above average: above 25%", "14.7 below average: below 50%"]
  })
}

test "if every total is the same, the bars are empty" with scenarios, test_tabs {
  play(() => {
    (id, players) = played_by(quiet_cup, [("ann", dove), ("bo", dove)])
    tab = players[0].open_tab("/tournaments/{id}")
    expect [1, 2].map(position => bar(tab, position)) == ["Just average", "Just average"]
  })
}

test "when the host closes, a waiting player's screen turns into the results"
    with scenarios, test_tabs {
  play(() => {
    (admin, ann) = (signed_in("admin"), joined("ann"))
    id = hosted(admin, quiet_cup, [(admin, dove), (ann, hawk)])
    (hosts, anns) = (admin.open_tab("/tournaments/{id}"), ann.open_tab("/tournaments/{id}"))
    hosts.set_network(:lost_reply(1))
    hosts.click("Close and play")
    hosts.click("Close it")
    wait(30s)
    for tab in [hosts, anns] {
      expect tab.texts(css(".podium h3")) == ["ann", "Admin"]
      expect not tab.is_visible("Withdraw") and not tab.is_visible("Edit")
    }
  })
}

test "a tournament whose closing can't be saved yet is shown as closed, and offers no changes"
    with scenarios, test_tabs {
  play_cramped(today_at("10:00"), () => {
    (admin, ann, bo) = (signed_in("admin"), joined("ann"), joined("bo"))
    id = due_at_ten(admin, ann, bo)
    wait(today_at("09:59") - Clock.now())
    (hosts, anns) = (admin.open_tab("/tournaments/{id}"), ann.open_tab("/tournaments/{id}"))
    home = bo.open_tab("/")
    editor = ann.open_tab("/workshop/{ann.send(Server.strategies.add(hawk))}")
    expect hosts.is_visible("Call off") and editor.is_visible("Enter instead")

    // Nothing is saved at 10:00, so only the clock can tell these screens.
    wait(70s)
    expect hosts.texts(css("main button, main .button")) == []
    expect anns.texts(css("main button, main .button")) == ["Copy to your workshop"]
    for tab in [hosts, anns] {
      expect tab.has_text(css("hgroup"), "Closed Mar 1, 2027, 10:00")
      expect tab.has_text(css(".alert"), "The entries are locked")
    }

    expect not editor.is_visible("Enter instead")
    expect home.texts(css(".open h3")) == []
    expect home.texts(css(".finished li"))
      == ["Spring Cup Mar 1, 2027 · 2 entries Waiting for results"]

    kill()
    start([])
    wait(1m)
    expect anns.texts(css(".podium h3")) == ["bo", "ann"]
    expect home.is_visible("bo won with Hawk") and not home.is_visible("Waiting for results")
  })
}

test "a tournament that closes with one entry has no winner" with scenarios, test_tabs {
  play(() => {
    admin = signed_in("admin")
    id = admin.send(Server.hosting.start(Details { ..cup, closes_at: today_at("09:02") }))
    enter_with(admin, id, dove)
    tab = admin.open_tab("/tournaments/{id}")
    wait(3m)
    expect tab.is_visible("It closed with fewer than two entries, so no matches were played.")
    tab.click("Tournaments")
    expect tab.is_visible("No matches were played") and not tab.is_visible("You came 1st")
  })
}

test "the grid and a player's own list have each match's points, and open its replay"
    with scenarios, test_tabs {
  play(() => {
    (id, players) = played_by(quiet_cup, [("ann", copycat), ("bo", hawk), ("cy", dove)])
    tab = players[0].open_tab("/tournaments/{id}")
    expect tab.texts(css(".head-to-head th")) == ["Points for", "bo", "ann", "cy"]
    expect tab.texts(css(".head-to-head tbody tr")) == ["bo 28 100", "ann 18 60", "cy 0 60"]
    expect tab.texts(css(".my-matches li"))
      == ["Against bo Hawk · 2 feuds 18–28", "Against cy Dove · 0 feuds 60–60"]
    expect tab.is_visible("You came 2nd of 3") and tab.count(css(".worst-feud, .score .dot")) == 0

    tab.click("Against bo")
    is_left = tab.texts(css(".corner h2")) == ["ann", "bo"]
    expect tab.texts(css("h1")) == [if is_left { "18–28" } else { "28–18" }]
    expect tab.texts(css(".feuds button"))
      == ["Rounds 1–10 bo grabbed first. This feud was coming anyway."]
    tab.click("Next round")
    expect tab.texts(css(".state.current .name")) == ["Cross"]

    tab.back()
    tab.click("bo against cy: 100")
    expect tab.is_visible("No feuds") and tab.count(css(".diagram")) == 0
  })
}

test "a replay marks the mishearing behind a feud, from each side in turn"
    with scenarios, test_tabs {
  play(() => {
    one_slip = Details { ..cup, game: Game { ..cup.game, percent_misheard: 1 } }
    (id, players) = played_by(one_slip, [("ann", grudger), ("bo", grudger)])

    // Just one move is misheard, and two Grudgers feud from the next round to the end.
    shown = outcome_for(players[0], id)
    at = shown.pattern.find_where(it => it.left or it.right) else panic("there's one")
    expect at < 48
    names = shown.standings.sorted_by(it => it.contestant.number).map(it => it.contestant.player)
    listeners = if shown.pattern[at].left { names } else { names.reversed() }

    tab = signed_in("admin").open_tab("/tournaments/{id}")
    expect tab.has_text(css(".worst-feud"), "feuding for {49 - at} rounds.")
    expect tab.texts(css(".pattern small")).count(it => it.ends_with("mishears in round {at + 1}."))
      == 1
    expect row(tab, ".standings", "ann").ends_with(" 2 2") and tab.count(css(".score .dot")) == 2

    tab.click("Tournaments")
    expect tab.texts(css(".winners")) == ["{names[0]} and {names[1]} tied"]
    tab.back()
    tab.click("Watch it")
    for leg, listener in listeners {
      tab.click(css("[role=tab]:nth-child({leg + 1})"))
      expect tab.texts(css(".feuds button"))
        == ["Rounds {at + 2}–50 {listener} misheard a share as a grab in round {at + 1}."]
      speaker = if listener == names[0] { "right" } else { "left" }
      expect tab.count(css(".tape .misheard")) == 1
      expect tab.count(css("[data-round='{at + 1}'] .{speaker}.cause")) == 1
      expect tab.count(css(".tape .misunderstanding")) == 49 - at
      expect tab.is_visible("Round {at + 1}")
      tab.click(css("[data-round='50']"))
      expect tab.is_visible("Round 50")
      tab.click(css(".feuds button"))
      expect tab.texts(css(".turns li"))
          .count(it => it.starts_with("{listener} shared and misheard a share as a grab"))
        == 1
    }
  })
}

// Ann's view of a match between two Hawks, in which half of the moves are misheard.
fn replay_of_two_hawks() -> BrowserTab {
  Club { hal, ann, bo, .. } = club()
  noisy = Details { ..quiet_cup, game: Game { ..quiet_cup.game, percent_misheard: 50 } }
  id = played_out(hal, noisy, [(ann, hawk), (bo, hawk)])
  ann.open_tab("/tournaments/{id}/matches/0/1")
}

test "a replay shows every mishearing, and blames none for a feud that both chose"
    with scenarios, test_tabs {
  play(() => {
    tab = replay_of_two_hawks()
    expect tab.texts(css("h1")) == ["20–20"]
    expect tab.count(css(".tape .misheard")) == 10 and tab.count(css(".tape .cause")) == 0
    expect tab.texts(css(".feuds button :is(b, span)"))
      == ["Rounds 1–10", "Both grabbed at once. This feud was coming anyway."]

    var told = List<Text>()
    for round in 1..=10 {
      expect tab.is_visible("Round {round}")
      told.append(tab.texts(css(".turns mark")))
      if round < 10 { tab.click("Next round") }
    }

    expect told == List.filled(10, "and misheard a grab as a share")
  })
}

test "a replay steps back, goes to its first round, and stays where it's paused"
    with scenarios, test_tabs {
  play(() => {
    tab = replay_of_two_hawks()
    tab.type("Round", "5")
    tab.click("Previous round")
    expect tab.is_visible("Round 4")
    tab.click("First round")
    expect tab.is_visible("Round 1")

    tab.click("Play")
    wait(650ms)
    expect tab.is_visible("Round 3") and tab.count(css(".tape .to-come")) == 7
    tab.click("Pause")
    wait(5s)
    expect tab.is_visible("Round 3") and tab.count(css(".tape .to-come")) == 0
  })
}

// Plays tournaments with one mishearing until it falls in a round that suits. Returns that
// tournament's id, and the round.
fn with_slip(
  entrants: [(TestClient, Strategy)],
  rounds: Int = 50,
  suits: fn(Int) -> Bool,
) -> (Text, Int) {
  admin = signed_in("admin")
  one_slip = Details { ..cup, game: Game { ..cup.game, rounds, percent_misheard: 1 } }
  loop {
    id = played_out(admin, one_slip, entrants)
    at = outcome_for(admin, id).pattern.find_where(it => it.left or it.right)
      else panic("there's one")
    if suits(at) { return (id, at) }
  }
}

test "a feud that flares up again is explained, shaded and counted as a misunderstanding"
    with scenarios, test_tabs {
  play(() => {
    players = [joined("ann"), joined("bo")]

    // Any later, and no feud would have time to flare up again.
    (id, at) = with_slip([(copy players[0], copycat), (copy players[1], avenger)], at => at <= 43)

    // They feud for two rounds in every three, and begin a round sooner if Avenger mishears.
    (anns, bos) = ((48 - at) / 3, (49 - at) / 3)
    tab = players[0].open_tab("/tournaments/{id}")
    for name in ["ann", "bo"] {
      expect row(tab, ".standings", name).ends_with(" {anns + bos} {anns + bos}")
    }

    expect tab.has_text(css(".worst-feud"), "feuding for 2 rounds.")
    tab.click("Watch it")
    for leg in 1..=2 {
      tab.click(css("[role=tab]:nth-child({leg})"))
      reasons = tab.texts(css(".feuds button span"))
      (listener, count) = if reasons[0].starts_with("ann") { ("ann", anns) } else { ("bo", bos) }
      expect reasons
        == List.filled(count, "{listener} misheard a share as a grab in round {at + 1}.")
      expect tab.count(css(".feuds .misunderstanding")) == count
      expect tab.count(css(".tape .misunderstanding")) == 2 * count
      expect tab.count(css(".tape .cause")) == 1
    }
  })
}

test "a replay tells of bad luck before a feud that was coming anyway, and doesn't count it"
    with scenarios, test_tabs {
  play(() => {
    entrants = [(joined("ann"), copycat), (joined("bo"), late_hawk)]
    (id, _) = with_slip(entrants, rounds: 10, at => at == 2)
    tab = joined("cy").open_tab("/tournaments/{id}")
    for name in ["ann", "bo"] { expect row(tab, ".standings", name).ends_with(" 2 0") }

    tab.visit("/tournaments/{id}/matches/0/1")
    stories = [1, 2].flat_map(leg => {
      tab.click(css("[role=tab]:nth-child({leg})"))
      tab.texts(css(".feuds button"))
    })

    expect stories.sorted() == [
      "Rounds 4–10 ann grabbed first. ann had misheard round 3, but this feud was coming anyway.",
      "Rounds 5–10 bo grabbed first. This feud was coming anyway.",
    ]
  })
}

test "Watch it opens the longest misunderstanding, whichever leg it's in"
    with scenarios, test_tabs {
  play(() => {
    // They only feud in the leg in which Grudger mishears.
    (ann, bo) = (joined("ann"), joined("bo"))
    (anns, bos) = each((grudger, forgiver), (forgiver, grudger))
    (id, at) = with_slip([(copy ann, anns), (bo, bos)], at => at <= 40)
    tab = ann.open_tab("/tournaments/{id}")
    expect tab.has_text(css(".worst-feud"), "feuding for {49 - at} rounds.")
    tab.click("Watch it")
    expect tab.texts(css(".feuds b")) == ["Rounds {at + 2}–50"] and tab.is_visible("Round {at + 1}")
  })
}

test "whoever plays, Watch it opens at what set off a misunderstanding of the length that it gave"
    with scenarios, test_tabs {
  play(() => {
    noisy = Details { ..cup, game: Game { ..cup.game, percent_misheard: each(4, 20) } }
    (anns, bos) = (each(copycat, avenger), each(copycat, switcher, tester))
    (id, players) = played_by(noisy, [("ann", anns), ("bo", bos)])
    played = players[0].send(Server.results.replay(id, 0, 1)).played
    misunderstandings = played.all_feuds().filter(it => it.is_misunderstanding())
    length = misunderstandings.map(it => it.length()).max() else panic("these pairs have one")

    tab = players[0].open_tab("/tournaments/{id}")
    expect tab.has_text(css(".worst-feud"), "feuding for {length} rounds.")
    tab.click("Watch it")
    listed = tab.texts(css(".feuds .misunderstanding b"))
    expect misunderstandings.any(feud => {
      feud.length() == length
        and listed.has("Rounds {feud.start + 1}–{feud.end}")
        and tab.is_visible("Round {feud.causes[0].round + 1}")
    })
  })
}

test "on a phone, each figure is under its own heading, and nothing is cut off"
    with scenarios, test_tabs {
  play(() => {
    (id, players) = played_by(quiet_cup, [("ann", copycat), ("bo", hawk)])
    tab = players[0].open_tab("/tournaments/{id}")
    tab.resize(390, 800)
    expect tab.bounding_box(css(".standings th", text: "Shared")).x
      == tab.bounding_box(css(".standings td", text: "10%")).x
    expect not tab.overflows_horizontally(css(".standings"))

    tab.click("Copy to your workshop")
    expect tab.bounding_box(css(".scores th", text: "You")).x
      == tab.bounding_box(css(".scores tr:last-child td:nth-child(3)")).x
    expect not tab.overflows_horizontally(css(".scores"))
  })
}
