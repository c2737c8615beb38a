// What people do to a season in a scene, each as someone whose screen is up to date.
import calls { Edit, Seen }
import server/scenarios { TestClient }
import ../season_hosting
import ../season_table
import ../seasons { SeasonListing }
import ../state { Terms }
import ../tally { Score }
import ../tournaments

pub const league = Terms { title: "League", counted: 2 }

pub fn new_season(host: TestClient) -> Text { host.send(Server.season_hosting.start(league)) }

// The season as its page would show it now.
pub fn season_seen_by(client: TestClient, id: Str) -> Seen<SeasonListing> {
  Seen.of(client.send(Server.seasons.one(id)).listing)
}

pub fn set_terms(client: TestClient, id: Str, terms: Terms) {
  was = season_seen_by(client, id).value.terms
  _ = client.send(Server.season_hosting.update(id, Edit.of(was, terms)))
}

pub fn delete_season(client: TestClient, id: Str) {
  client.send(Server.season_hosting.delete(season_seen_by(client, id)))
}

pub fn finish_season(client: TestClient, id: Str) {
  client.send(Server.season_hosting.finish(season_seen_by(client, id)))
}

pub fn season_of(client: TestClient, tournament_id: Str) -> Text? {
  client.send(Server.tournaments.one(tournament_id)).season?.id
}

pub fn put_into(client: TestClient, id: Str, tournament_id: Str) {
  leaving = Seen.of(season_of(client, tournament_id))
  client.send(Server.season_hosting.put_in(id, tournament_id, leaving))
}

// Each row's place, player, total and wins, and then its scores.
pub fn table_for(client: TestClient, id: Str) -> List<Text> {
  client.send(Server.season_table.one(id)).rows.map(it => {
    "{it.place} {it.player} {it.total} {it.wins}: {written(it.scores)}"
  })
}

// A score that's struck out is in brackets.
pub fn written(scores: [Score?]) -> Text {
  scores
    .map(score => match score {
      none => "-"
      some(it) => if it.counts { "{it.points}" } else { "({it.points})" }
    })
    .join(" ")
}
