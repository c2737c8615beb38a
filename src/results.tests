import server/scenarios { anonymous, kill, start }
import ../share/classics { copycat, dove, forgiver, grudger, hawk, switcher }
import ../share/game { Game, Payoffs }
import ../share/samples { avenger, pattern_of }
import ./helpers/accounts { joined, signed_in }
import ./helpers/tournament_steps { cup, outcome_for, played_by, played_out, quiet_cup }
import ./hosting
import ./main { play }
import ./state { Details }

test "the standings add up each player's matches, and last through a crash" with scenarios {
  play(() => {
    (id, players) =
      played_by(quiet_cup, [("ann", copycat), ("bo", hawk), ("cy", dove), ("di", grudger)])
    kill()
    start([])

    // Two who always share get 60 each. Hawk gets 100 to 0 from Dove, and 28 to 18 from the others.
    lines = outcome_for(players[2], id).standings.map(it => {
      "{it.rank} {it.contestant.player} {it.contestant.strategy_name} {it.points} {it.contestant.is_me}"
    })

    expect lines.sorted() == [
      "1 bo Hawk 156 false",
      "2 ann Copycat 138 false",
      "2 di Grudger 138 false",
      "4 cy Dove 120 true",
    ]

    [listed] = players[2].send(Server.results.finished(none)).items else panic("one has closed")
    expect listed.winners.map(it => it.player) == ["bo"] and listed.my_rank == 4
  })
}

fn flags(leg: matches.Leg) -> List<(Bool, Bool)> {
  leg.rounds.map(it => (it.left.mishears, it.right.mishears))
}

test "every replay has the same mishearings from both sides, and adds up to its score"
    with scenarios {
  play(() => {
    payoffs = Payoffs { both_share: 7, both_grab: 2, grabber: 13, sharer: 1 }
    noisy = Details { ..cup, game: Game { payoffs, rounds: 30, percent_misheard: 10 } }
    (id, players) = played_by(noisy, [("ann", copycat), ("bo", switcher), ("cy", forgiver)])
    shown = outcome_for(players[0], id)
    for standing in shown.standings {
      me = standing.contestant.number
      var total = 0
      for opponent in 0..3 {
        if opponent == me { continue }
        Replay { contestants, played, .. } =
          players[0].send(Server.results.replay(id, me, opponent))
        expect flags(played.first_leg) == shown.pattern.map(it => (it.left, it.right))
        expect flags(played.second_leg) == shown.pattern.map(it => (it.right, it.left))

        is_left = contestants.left == standing.contestant
        points = (played.first_leg.rounds + played.second_leg.rounds).sum(round => {
          (mine, theirs) = if is_left {
            (round.left.move, round.right.move)
          } else {
            (round.right.move, round.left.move)
          }

          [[7, 1], [13, 2]][Int(mine)][Int(theirs)]
        })

        expect standing.bouts[opponent]?.points == points
        total += points
      }

      expect standing.points == total
    }
  })
}

test "there are no results before closing, for a match that wasn't played, or for a visitor"
    with scenarios {
  play(() => {
    (id, players) = played_by(quiet_cup, [("ann", dove), ("bo", hawk)])
    for (one, other) in [(0, 0), (0, 2), (-1, 1)] {
      expect players[0].send(Server.results.replay(id, one, other)) fails e
        and e.message == "There's no such match."
    }

    expect anonymous().send(Server.results.outcome(id)) fails e and e.kind is :signed_out
    still_open = signed_in("admin").send(Server.hosting.start(cup))
    expect players[0].send(Server.results.outcome(still_open)) is none
    expect players[0].send(Server.results.replay(still_open, 0, 1)) fails e
      and e.message == "The matches are played at closing."
  })
}

test "each tournament draws its own pattern, and the finished ones come in pages" with scenarios {
  play(() => {
    (admin, ann) = (signed_in("admin"), joined("ann"))
    ids = List.filled_by(11, _ => played_out(admin, cup, [(ann, dove), (admin, dove)]))
    expect Set.of(ids.map(id => outcome_for(ann, id).pattern)).size == 11
    first = ann.send(Server.results.finished(none))
    second = ann.send(Server.results.finished(first.next))
    expect first.items.size == 10 and second.next is none
    expect (first.items + second.items).map(it => it.listing.id) == ids.reversed()
  })
}

test "a tournament that closed under an older rule keeps its standings, feuds and blame" {
  pattern = pattern_of("..l.................")
  var saved = matches.play_match(copycat.rows, avenger.rows, cup.game.payoffs, pattern)

  // Only the first of each leg's five feuds used to be blamed on the mishearing.
  for i in 1..5 {
    saved.first_leg.feuds[i].causes.clear()
    saved.second_leg.feuds[i].causes.clear()
  }

  meetings: round_robin.Meetings = [[], [copy saved]]
  records = List.filled_by(2, i => Record {
    player_id: "player{i}",
    strategy_name: "Old",
    bouts: round_robin.bouts_of(meetings, i),
  })

  var db = State {}
  db.tournaments.insert("cup", Tournament {
    host_id: "hal",
    details: cup,
    closed_at: Moment.epoch(),
  })

  db.results.insert("cup", Results { pattern, records })
  db.matches.insert(("cup", 0, 1), saved)

  user = backend.fake_user("player0")
  expect replay(user, db, "cup", 0, 1).played == saved
  shown = outcome(user, db, "cup") else panic("it has closed")
  bouts = shown.standings.flat_map(it => it.bouts).filter_map(it => copy it)
  expect bouts.map(it => (it.feud_count, it.misunderstanding_count)) == [(10, 2), (10, 2)]
}
