import calls { Edit, Seen }
import server/scenarios { TestClient, anonymous, kill, start, wait }
import ../share/classics { dove, hawk }
import ../share/game { Payoffs }
import ../share/strategy { Strategy }
import ./account
import ./helpers/accounts { id_of, joined, signed_in }
import ./helpers/club { Night, club }
import ./helpers/season_steps { finish_season, new_season, put_into, table_for }
import ./helpers/timing { has_worked, race, today_at }
import ./helpers/tournament_steps {
  close_tournament, due_at_ten, enter_with, hosted, outcome_for, played_out, quiet_cup, seen_by,
}
import ./hosting
import ./main { play, play_cramped }
import ./people
import ./season_hosting
import ./state { Details }
import ./strategies
import ./tournaments

fn columns_for(client: TestClient, id: Str) -> List<Text> {
  client.send(Server.season_table.one(id)).tournaments.map(it => it.id)
}

test "a season adds up each player's best two, in the order that its tournaments closed"
    with scenarios {
  play(() => {
    people = club()
    id = people.season(2)
    (three, two, one) = (people.open(:three, id), people.open(:two, id), people.open(:one, id))
    expect table_for(people.ann, id) == [] and columns_for(people.ann, id) == []

    close_tournament(people.hal, one)
    close_tournament(people.hal, two)
    expect table_for(people.ann, id)
      == ["1 ann 8 1: 3 5", "2 bo 6 1: 5 1", "2 cy 6 1: 1 5", "4 di 5 1: - 5"]

    close_tournament(people.hal, three)
    kill()
    start([])
    expect table_for(people.ann, id)
      == ["1 cy 8 2: (1) 5 3", "2 ann 8 1: 3 5 (1)", "3 bo 6 1: 5 1 -", "4 di 5 1: - 5 -"]
    expect columns_for(people.ann, id) == [one, two, three]
    expect people.ann.send(Server.season_table.one(id)).rows.map(it => it.is_me)
      == [false, true, false, false]
    expect anonymous().send(Server.season_table.one(id)) fails e and e.kind is :signed_out
  })
}

test "a win that doesn't count still breaks a tie, and the rest go by their current names"
    with scenarios {
  play(() => {
    people = club()
    id = people.season(1)
    for night in Night.all { _ = people.play(night, id) }
    expect table_for(people.hal, id)
      == ["1 cy 5 2: (1) 5 (3)", "2 ann 5 1: (3) 5 (1)", "2 bo 5 1: 5 (1) -", "2 di 5 1: - 5 -"]

    _ = people.ann.send(Server.account.rename(Edit.of("ann", "Zoe")))
    _ = people.di.send(Server.account.rename(Edit.of("di", "Émile")))
    expect people.hal.send(Server.season_table.one(id)).rows.map(it => it.player)
      == ["cy", "bo", "Émile", "Zoe"]
  })
}

test "large payoffs, a lone entry and a tournament in no season make no difference" with scenarios {
  play(() => {
    people = club()
    id = people.season(1)
    var rich = quiet_cup
    rich.game.payoffs = Payoffs { both_share: 60, both_grab: 20, grabber: 100, sharer: 0 }
    (_, again) = (people.play(:one, id), people.open(:one, id, details: rich))
    close_tournament(people.hal, again)
    expect outcome_for(people.ann, again).standings.map(it => it.points) == [2560, 1560, 1200]

    timed = Details { ..quiet_cup, closes_at: today_at("10:00") }
    enter_with(people.di, people.hal.send(Server.hosting.start(timed, season_id: id)), dove)
    _ = played_out(people.hal, quiet_cup, [(people.ann, hawk), (people.di, dove)])
    _ = people.play(:two, people.season(1))
    wait(1h)
    expect table_for(people.di, id)
      == ["1 bo 5 2: 5 (5) -", "2 ann 3 0: 3 (3) -", "3 cy 1 0: 1 (1) -"]
  })
}

test "results that are saved late go by their closing time, and a tie by which was started first"
    with scenarios {
  play_cramped(today_at("10:00"), () => {
    (admin, ann, bo) = (signed_in("admin"), joined("ann"), joined("bo"))
    id = new_season(admin)
    later = admin.send(Server.hosting.start(Details { ..quiet_cup, closes_at: today_at("10:01") }))
    (first, second) = (due_at_ten(admin, ann, bo), due_at_ten(admin, ann, bo))
    for tournament_id in [copy second, copy later, copy first] {
      put_into(admin, id, tournament_id)
    }

    wait(90m)
    expect columns_for(ann, id) == [copy later] and table_for(ann, id) == []

    kill()
    start([])
    wait(2s)
    expect columns_for(ann, id) == [first, second, later]
    expect table_for(ann, id) == ["1 bo 6 2: 3 3 -", "2 ann 2 0: 1 1 -"]
  })
}

test "a tournament that's taken out as it closes either gives no points, or stays and counts"
    with scenarios {
  simulate(only: [], () => play(() => {
    (admin, ann) = (signed_in("admin"), joined("ann"))
    id = new_season(admin)
    tournament_id = hosted(admin, quiet_cup, [(admin, dove), (ann, hawk)], season_id: id)
    calls_at_once = [
      admin.new_call(Server.hosting.close(seen_by(admin, tournament_id))),
      admin.new_call(Server.season_hosting.take_out(id, tournament_id)),
    ]

    worked = race(calls_at_once).map(has_worked)
    expect worked[0]
      and (ann.send(Server.tournaments.one(tournament_id)).season is none) == worked[1]
    expect table_for(ann, id) == if worked[1] { [] } else { ["1 ann 3 1: 3", "2 Admin 1 0: 1"] }
  }))
}

// ## Strategies

// Each row's player, strategy and total.
fn strategies_for(client: TestClient, id: Str) -> List<Text> {
  client.send(Server.season_table.one(id)).rows
    .map(it => "{it.player} {it.strategy_name} {it.total}")
}

test "a row has its player's latest strategy, whether or not that result counts" with scenarios {
  play(() => {
    people = club()
    id = people.season(2)
    for night in Night.all { _ = people.play(night, id) }
    expect strategies_for(people.di, id) == ["cy Hawk 8", "ann Dove 8", "bo Hawk 6", "di Copycat 5"]
    expect people.di.send(Server.season_table.running()).map(it => it.leaders)
      == [[Leader { player: "cy", strategy_name: "Hawk" }]]
  })
}

test "the latest strategy goes by order of closing, and an open entry isn't shown" with scenarios {
  play(() => {
    people = club()
    id = people.season(2)
    one = people.open(:one, id)
    _ = people.play(:three, id)
    expect strategies_for(people.ann, id) == ["cy Hawk 3", "ann Dove 1"]
    close_tournament(people.hal, one)
    expect strategies_for(people.ann, id) == ["bo Hawk 5", "cy Dove 4", "ann Copycat 4"]
  })
}

test "a season's strategies stay as they were entered, whatever happens outside it" with scenarios {
  play(() => {
    (people, admin) = (club(), signed_in("admin"))
    id = people.season(2)
    _ = people.play(:one, id)
    (his, hers) =
      (people.bo.send(Server.strategies.mine())[0], people.cy.send(Server.strategies.mine())[0])
    renaming = Edit.of(hawk, Strategy { ..hawk, name: "Kestrel" })
    _ = people.bo.send(Server.strategies.update(his.id, renaming))
    people.cy.send(Server.strategies.delete(Seen.of(hers)))
    _ = people.play(:three, none)
    expect strategies_for(people.ann, id) == ["bo Hawk 5", "ann Copycat 3", "cy Dove 1"]

    finish_season(people.hal, id)
    _ = people.play(:two, people.season(2))
    _ = people.bo.send(Server.account.rename(Edit.of("bo", "Bob")))
    admin.send(Server.people.set_disabled(id_of(admin, "bo"), true))
    kill()
    start([])
    expect strategies_for(people.ann, id) == ["Bob Hawk 5", "ann Copycat 3", "cy Dove 1"]
    expect people.ann.send(Server.season_table.finished()).map(it => it.leaders)
      == [[Leader { player: "Bob", strategy_name: "Hawk" }]]
  })
}

test "a lone entry's strategy is passed over" with scenarios {
  play(() => {
    people = club()
    id = people.season(2)
    _ = people.play(:two, id)
    for player in [copy people.di, copy people.hal] { _ = people.play_alone(player, id) }
    expect columns_for(people.di, id).size == 3
    expect strategies_for(people.di, id)
      == ["ann Copycat 5", "cy Grudger 5", "di Copycat 5", "bo Hawk 1"]
  })
}
