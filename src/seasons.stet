// What every player can see of a season, apart from its table.
import server/backend { User }
import ./access
import ./account
import ./state { Season, State }

pub type Terms = state.Terms

// A season as someone saw it when they decided something about it.
pub data SeasonListing { key id: Text, terms: Terms }

pub data SeasonOverview { listing: SeasonListing, host: Text, may_run: Bool }

pub fn listing(id: Str, saved: Season) -> SeasonListing { SeasonListing { id, terms: saved.terms } }

export query one(user: User, db: State, id: Text) -> SeasonOverview {
  saved = access.season(db, id)
  SeasonOverview {
    listing: listing(id, saved),
    host: account.name_of(db, saved.host_id),
    may_run: access.may_run(user.id, user.role, saved.host_id),
  }
}
