// What people do to a tournament in a scene, each as someone whose screen is up to date.
import calls { Seen }
import server/scenarios { TestClient }
import ../../share/classics { dove, hawk }
import ../../share/game { Game }
import ../../share/strategy { Strategy }
import ../entries { OwnEntry }
import ../hosting
import ../results { Outcome }
import ../state { Details }
import ../strategies { SavedStrategy }
import ../tournaments { Listing }
import ./accounts { joined, signed_in }
import ./timing { today_at }

pub const cup = Details { title: "Spring Cup", game: game.usual }

// Nothing is misheard in this, so its scores are easy to work out by hand.
pub const quiet_cup = Details { ..cup, game: Game { ..cup.game, rounds: 10, percent_misheard: 0 } }

// ## Entering

pub fn saved(player: TestClient, strategy: Strategy) -> Seen<SavedStrategy> {
  Seen.of(SavedStrategy { id: player.send(Server.strategies.add(strategy)), strategy })
}

// Saves a strategy and enters it.
pub fn enter_with(player: TestClient, id: Str, strategy: Strategy) {
  shown = player.send(Server.tournaments.one(id)).listing.details.game
  entry = Seen.of(player.send(Server.entries.mine(id)))
  player.send(Server.entries.enter(id, Seen.of(shown), saved(player, strategy), entry))
}

pub fn no_entry() -> Seen<OwnEntry?> { Seen.of(none) }

pub fn seen_entry(player: TestClient, id: Str) -> Seen<OwnEntry> {
  Seen.of(player.send(Server.entries.mine(id)) else panic("they haven't entered"))
}

pub fn withdraw_entry(player: TestClient, id: Str) {
  player.send(Server.entries.withdraw(id, seen_entry(player, id)))
}

// ## Hosting

// The tournament as its page would show it now.
pub fn seen_by(client: TestClient, id: Str) -> Seen<Listing> {
  Seen.of(client.send(Server.tournaments.one(id)).listing)
}

pub fn close_tournament(host: TestClient, id: Str) {
  host.send(Server.hosting.close(seen_by(host, id)))
}

pub fn call_off_tournament(host: TestClient, id: Str) {
  host.send(Server.hosting.call_off(seen_by(host, id)))
}

pub fn outcome_for(client: TestClient, id: Str) -> Outcome {
  client.send(Server.results.outcome(id)) else panic("it hasn't closed")
}

// ## Whole tournaments

// Starts a tournament, and has each player enter their strategy. Returns its id.
pub fn hosted(
  host: TestClient,
  details: Details,
  entrants: [(TestClient, Strategy)],
  season_id: Text? = none,
) -> Text {
  id = host.send(Server.hosting.start(details, season_id: season_id))
  for (player, strategy) in entrants { enter_with(player, id, strategy) }
  id
}

// The same, and then the host closes it.
pub fn played_out(
  host: TestClient,
  details: Details,
  entrants: [(TestClient, Strategy)],
  season_id: Text? = none,
) -> Text {
  id = hosted(host, details, entrants, season_id: season_id)
  close_tournament(host, id)
  id
}

// Has these people join, and play a tournament of the admin's. Returns its id and their clients.
pub fn played_by(details: Details, newcomers: [(Str, Strategy)]) -> (Text, List<TestClient>) {
  entrants = newcomers.map(((name, strategy)) => (joined(name), copy strategy))
  (played_out(signed_in("admin"), details, entrants), entrants.map(it => it.0))
}

// Ann's Dove and Bo's Hawk are in a tournament that closes at 10:00. Its match is too large for
// `play_cramped` to save. Returns its id.
pub fn due_at_ten(admin: TestClient, ann: TestClient, bo: TestClient) -> Text {
  details = Details { ..cup, game: Game { ..cup.game, rounds: 200 }, closes_at: today_at("10:00") }
  hosted(admin, details, [(ann, dove), (bo, hawk)])
}
