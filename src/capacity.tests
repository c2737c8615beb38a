// Every allowed tournament has to fit in the one change that closes it. `closing.close` is proved
// to keep within some limits, and this saves a closing that's at all of them at once.
import server/private_rows { Private }
import server/rules
import server/saved_state { Tx }
import server/scenarios { kill, main_host, start, wait }
import ../share/classics { dove }
import ../share/feuds { Feud, Mishearing }
import ../share/game { Game, Payoffs, max_entries }
import ../share/strategy { Strategy }
import ./closing { most_misheard, most_rounds }
import ./helpers/accounts { signed_in }
import ./helpers/timing { today_at }
import ./helpers/tournament_steps { cup }
import ./hosting
import ./main { play }
import ./results
import ./state { Details, Entry, State, database, store_options }

const largest = Game {
  payoffs: Payoffs { both_share: 100, both_grab: 100, grabber: 100, sharer: 100 },
  rounds: most_rounds,
  percent_misheard: 50,
}

// No tables could play these. Each has the most causes, and the numbers that take the most bytes.
fn longest_feuds() -> List<Feud> {
  causes = List.filled(most_misheard, Mishearing { round: most_rounds - 1, listener: :right })
  List.filled((most_rounds + 1) / 3, Feud { start: most_rounds - 1, end: most_rounds, causes })
}

fn fill(id: Str) {
  strategy = Strategy { ..dove, name: "🕊".repeat(30) }
  for i in 0..max_entries {
    database.change(rules.no_caller(), (db, tx) => {
      saved_state.act_as(edit tx, "{id}{i}")
      db.entries.insert((id, tx.user_id), Private(tx.user_id, Entry { strategy_id: id, strategy }))
    })
  }
}

fn close_with_longest_feuds(edit db: State, edit tx: Tx, id: Str) {
  closing.close_on_time(edit db, edit tx, id)
  for key in db.matches.all().keys() {
    _ = db.matches.update(key, played => {
      played.first_leg.feuds = longest_feuds()
      played.second_leg.feuds = longest_feuds()
    })
  }
}

// This takes about 25 s and 2.6 GB, since the simulated disk is in memory too. It writes about 107
// MiB.
test "a closing that's larger than any real one is saved, and read back" with scenarios {
  set_time_limit(5m)
  play(() => {
    admin = signed_in("admin")
    id = admin.send(Server.hosting.start(Details {
      ..cup,
      game: largest,
      closes_at: today_at("10:00"),
    }))

    // No request can make such a change, so this opens the server's store while it's down.
    kill()
    main_host().run_function(() => {
      with saved_state.Store = database.open(store_options) {
        fill(id)
        wait(1h)
        database.change(
          rules.no_caller(),
          (db, tx) => close_with_longest_feuds(edit db, edit tx, id),
        )
      }
    })

    start([])
    expect admin.send(
      Server.results.replay(id, max_entries - 2, max_entries - 1)
    ).played.second_leg.feuds == longest_feuds()
  })
}
