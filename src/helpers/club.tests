// A host and four players, and three tournaments whose scores are easy to work out by hand.
import server/scenarios { TestClient, wait }
import ../../share/classics { copycat, dove, grudger, hawk }
import ../../share/strategy { Strategy }
import ../season_hosting
import ../state { Details, Terms, Title }
import ./accounts { invited, joined }
import ./tournament_steps { hosted, played_out, quiet_cup }

// Its methods have Hal start a season or a tournament, and return the id.
pub data Club { hal: TestClient, ann: TestClient, bo: TestClient, cy: TestClient, di: TestClient }

// They join in the reverse order of their names.
pub fn club() -> Club {
  (di, cy, bo, ann) = (joined("di"), joined("cy"), joined("bo"), joined("ann"))
  Club { hal: invited("hal", :host).0, ann, bo, cy, di }
}

pub table Night | title: Title {
  one           | "One"
  two           | "Two"
  three         | "Three"
}

fn Club.entrants(self, night: Night) -> List<(TestClient, Strategy)> {
  match night {
    :one => [(@bo, hawk), (@ann, copycat), (@cy, dove)]
    :two => [(@ann, copycat), (@cy, grudger), (@di, copycat), (@bo, hawk)]
    :three => [(@cy, hawk), (@ann, dove)]
  }
}

pub fn Club.season(self, counted: Int, title: Title = "League") -> Text {
  @hal.send(Server.season_hosting.start(Terms { title, counted }))
}

pub fn Club.open(self, night: Night, season_id: Text?, details: Details = quiet_cup) -> Text {
  hosted(@hal, Details { ..details, title: night.title }, @entrants(night), season_id: season_id)
}

pub fn Club.play(self, night: Night, season_id: Text?) -> Text {
  details = Details { ..quiet_cup, title: night.title }
  played_out(@hal, details, @entrants(night), season_id: season_id)
}

// It closes on time with just this entry.
pub fn Club.play_alone(self, player: TestClient, season_id: Text) -> Text {
  timed = Details { ..quiet_cup, title: "Lonely", closes_at: Clock.now() + 5m }
  id = hosted(@hal, timed, [(player, dove)], season_id: season_id)
  wait(6m)
  id
}
