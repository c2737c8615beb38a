// Proves that nothing that a user is sent depends on anyone else's strategies or entries. Each
// proof calls an export on two states that look alike to that user. Nothing here is ever run.
import calls { CallError }
import error
import server/backend { Now, User }
import ./access
import ./account
import ./entries
import ./results
import ./season_table
import ./seasons
import ./state { State, Tournament }
import ./strategies
import ./tournaments

// Whether two states differ only in what this user mustn't learn, whatever their role. That's all
// of other people's workshops, and what's in their entries. Who has entered is no secret.
pub spec fn look_alike(one: State, other: State, user_id: Str) -> Bool {
  identical(one.names, other.names)
    and identical(one.invitations, other.invitations)
    and identical(one.tournaments, other.tournaments)
    and identical(one.results, other.results)
    and identical(one.matches, other.matches)
    and identical(one.seasons, other.seasons)
    and identical(one.fixtures, other.fixtures)
    and (every key: (Text, Text) { one.entries.row(key)?.owner == other.entries.row(key)?.owner })
    and every id: Text {
      identical(one.strategies.row((user_id, id)), other.strategies.row((user_id, id)))
        and identical(one.entries.row((id, user_id)), other.entries.row((id, user_id)))
    }
}

// Each proof starts from two such states. The counts follow from their having the same keys, but
// the store's claims don't say so.
pub spec fn start_alike(one: State, other: State, user_id: Str) -> Bool {
  look_alike(one, other, user_id)
    and one.strategies.count_in(:under(user_id)) == other.strategies.count_in(:under(user_id))
    and every id: Text {
      one.entries.count_in(:under(id)) == other.entries.count_in(:under(id))
    }
}

// A refusal could give a secret away too, so those are compared as well.
pub type Reply<T> = sent(T) | refused(CallError) | failed(error.Error)

pub fn reply<T>(call: fn() -> T fails CallError | error.Error) -> Reply<T> {
  :sent(call() catch e {
    match e {
      CallError(refusal) => return :refused(refusal)
      error.Error(failure) => return :failed(failure)
    }
  })
}

// What each proof returns, and claims is true.
pub type Holds = ProofOnly<Bool>

// ## Queries

fn agree<T>(
  one: State,
  other: State,
  user: User,
  query: fn(State) -> T fails CallError | error.Error,
) -> Holds fails nothing {
  (first, second) = (reply(() => query(one)), reply(() => query(other)))
  proof_only(if start_alike(one, other, user.id) { identical(first, second) })
}

pub fn account_my_name(one: State, other: State, user: User) -> Holds {
  claim result

  agree(one, other, user, db => account.my_name(user, db))
}

pub fn strategies_mine(one: State, other: State, user: User) -> Holds {
  claim result

  keys = (one.strategies.keys_in(:under(user.id)), other.strategies.keys_in(:under(user.id)))
  prove if start_alike(one, other, user.id) {
    (every key in keys.0 { keys.1.has(key) }) and every key in keys.1 { keys.0.has(key) }
  }

  proof same_keys(keys.0, keys.1)
  designs = (access.own_strategies(one, user), access.own_strategies(other, user))
  prove if start_alike(one, other, user.id) { identical(keys.0, keys.1) }
  prove if start_alike(one, other, user.id) { identical(designs.0, designs.1) }
  agree(one, other, user, db => strategies.mine(user, db))
}

pub fn strategies_one(one: State, other: State, user: User, id: Text) -> Holds {
  claim result

  agree(one, other, user, db => strategies.one(user, db, id))
}

pub fn entries_mine(one: State, other: State, user: User, id: Text) -> Holds {
  claim result

  agree(one, other, user, db => entries.mine(user, db, id))
}

pub fn entries_entrants(one: State, other: State, user: User, id: Text) -> Holds {
  claim result

  proof same_entrants(one, other, user)
  agree(one, other, user, db => entries.entrants(user, db, id))
}

pub fn tournaments_one(one: State, other: State, user: User, now: Now, id: Text) -> Holds {
  claim result

  proof same_entrants(one, other, user)
  agree(one, other, user, db => tournaments.one(user, db, now, id))
}

pub fn tournaments_open(one: State, other: State, user: User, now: Now) -> Holds {
  claim result

  proof same_overviews(one, other, user, now)
  agree(one, other, user, db => tournaments.open(user, db, now))
}

pub fn tournaments_awaiting_results(one: State, other: State, user: User, now: Now) -> Holds {
  claim result

  proof same_overviews(one, other, user, now)
  agree(one, other, user, db => tournaments.awaiting_results(user, db, now))
}

pub fn results_outcome(one: State, other: State, user: User, id: Text) -> Holds {
  claim result

  agree(one, other, user, db => results.outcome(user, db, id))
}

pub fn results_replay(
  one: State,
  other: State,
  user: User,
  id: Text,
  low: Int,
  high: Int,
) -> Holds {
  claim result

  agree(one, other, user, db => results.replay(user, db, id, low, high))
}

pub fn results_finished(one: State, other: State, user: User, before: Text?) -> Holds {
  claim result

  proof same_summaries(one, other, user)
  agree(one, other, user, db => results.finished(user, db, before))
}

pub fn seasons_one(one: State, other: State, user: User, now: Now, id: Text) -> Holds {
  claim result

  agree(one, other, user, db => seasons.one(user, db, now, id))
}

pub fn seasons_run_by_me(one: State, other: State, user: User) -> Holds {
  claim result

  agree(one, other, user, db => seasons.run_by_me(user, db))
}

pub fn season_table_one(one: State, other: State, user: User, id: Text) -> Holds {
  claim result

  agree(one, other, user, db => season_table.one(user, db, id))
}

pub fn season_table_running(one: State, other: State, user: User) -> Holds {
  claim result

  agree(one, other, user, db => season_table.running(user, db))
}

pub fn season_table_finished(one: State, other: State, user: User) -> Holds {
  claim result

  agree(one, other, user, db => season_table.finished(user, db))
}

// ## Lemmas

proof fn same_keys(one: [(Text, Text)], other: [(Text, Text)]) {
  require every i in 1..one.size { one[i - 1] < one[i] }
  require every i in 1..other.size { other[i - 1] < other[i] }
  claim if (every key in one { other.has(key) }) and every key in other { one.has(key) } {
    identical(one, other)
  }

  if (every key in one { other.has(key) }) and every key in other { one.has(key) } {
    same_members_sorted(one, other, (a, b) => a < b)
  }
}

pub proof fn same_entrants(one: State, other: State, user: User) {
  claim every id: Text {
    if start_alike(one, other, user.id) {
      identical(one.entries.keys_in(:under(id)), other.entries.keys_in(:under(id)))
    }
  } by {
    same_keys(one.entries.keys_in(:under(id)), other.entries.keys_in(:under(id)))
  }
}

proof fn same_overviews(one: State, other: State, user: User, now: Moment) {
  claim if start_alike(one, other, user.id) {
    every id: Text {
      every saved: Tournament {
        if tournaments.overview(one, user, now, id, saved) returns first
            and tournaments.overview(other, user, now, id, saved) returns second {
          identical(first, second)
        }
      }
    }
  }

  same_entrants(one, other, user)
}

proof fn same_summaries(one: State, other: State, user: User) {
  claim if start_alike(one, other, user.id) {
    every id: Text {
      every saved: Tournament {
        if results.summary(one, user, id, saved) returns first
            and results.summary(other, user, id, saved) returns second {
          identical(first, second)
        }
      }
    }
  }

  same_entrants(one, other, user)
}
