// What every player can see of a tournament.
import codec
import sha256
import server/backend { Now, Tx, User }
import ./access
import ./account
import ./seasons { SeasonLink }
import ./state { State, Tournament }

pub type Details = state.Details

// A tournament as someone saw it when they decided something about it. `entrants_hash` tells one
// set of entrants from another of the same size, and doesn't give out their accounts' ids.
pub data Listing { key id: Text, details: Details, entry_count: Int, entrants_hash: Text }

// `closed_at` is set from its closing time on, even if its results haven't been saved yet.
pub data Overview {
  listing: Listing,
  host: Text,
  season: SeasonLink?,
  closed_at: Moment?,
  has_entered: Bool,
  may_run: Bool,
}

pub fn listing(db: State, id: Str, saved: Tournament) -> Listing {
  player_ids = db.entries.keys_in(:under(id)).map(((_, player_id)) => player_id)
  entrants_hash = codec.hex(sha256.sha256(player_ids.join(" ")))
  Listing { id, details: saved.details, entry_count: db.entries.count_under(id), entrants_hash }
}

pub fn overview(db: State, user: User, now: Moment, id: Str, saved: Tournament) -> Overview {
  is_open = saved.is_open(now)
  Overview {
    listing: listing(db, id, saved),
    host: account.name_of(db, saved.host_id),
    season: seasons.of_tournament(db, user, id),
    closed_at: if is_open { none } else { saved.closed_at else saved.details.closes_at },
    has_entered: db.entries.has((id, user.id)),
    may_run: is_open and access.may_run(user.id, user.role, saved.host_id),
  }
}

export query one(user: User, db: State, now: Now, id: Text) -> Overview {
  overview(db, user, now, id, access.tournament(db, id))
}

export query open(user: User, db: State, now: Now) -> List<Overview> {
  unplayed(db, user, now).filter(it => it.closed_at is none)
}

// Those whose closing time has come. One only stays here for long if its closing can't be saved.
export query awaiting_results(user: User, db: State, now: Now) -> List<Overview> {
  unplayed(db, user, now).filter(it => it.closed_at is not none)
}

// The one that closes soonest is first, and those with no closing time are last.
fn unplayed(db: State, user: User, now: Moment) -> List<Overview> {
  var found = db.tournaments
    .all_by(it => it.open)
    .to_list()
    .map(((id, saved)) => overview(db, user, now, id, saved))
  found.sort_by(it => {
    closes_at = it.listing.details.closes_at
    (closes_at is none, closes_at else Moment.epoch())
  })

  found
}

// ## For the proofs

// A tournament is shown as open just when the server would let its entries change, and its controls
// are offered just when the server would let this user work them.
pub proof fn shows_what_is_allowed(db: State, user: User, tx: Tx, id: Text) {
  require user.id == tx.user_id and user.role == tx.role
  claim if one(user, db, tx.now, id) returns shown {
    (shown.closed_at is none) == (access.tournament_to_enter(db, tx, id) returns _)
      and shown.may_run == (access.tournament_to_run(db, tx, id) returns _)
  }
}
