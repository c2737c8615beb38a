// What the server saves, and the rules that it follows. Rows are held in memory, and each change is
// synced to a log on disk before the reply is sent.
import server/members
import server/private_rows { Private }
import server/saved_state
import server/store
import ../share/game { Game }
import ../share/lengths { max_blurb_length, max_title_length }
import ../share/matches { Match }
import ../share/mishearing { Pattern }
import ../share/season { max_tournaments }
import ../share/strategy { Strategy }
import ./names { key_of }
import ./roles { Role }
import ./round_robin { Bout }
import ./rules
import ./season_rules
import ./tally { Tally }

// A form shows the message that follows each `where`.
pub type UserName = Text
  where not it.is_blank() and it.char_count() <= 100, "Enter a name of up to 100 characters."

// This isn't a unique index, since accounts that shared a name before that was refused still do.
pub data NameIndexes { name_key: store.Index<Text> }

pub NameIndexes is store.Indexes<Text, UserName> {
  fn add_keys(edit self, _id: Text, name: UserName) { @name_key.add(key_of(name)) }
}

// An invitation that hasn't been accepted. It belongs to whoever sent it last.
pub data Pending { sender_id: Text }

// A sender's invitations all end in one change, which has to fit in a request's memory.
pub const max_invitations = 1000

pub data PendingIndexes { sender: store.Index<Text> }

pub PendingIndexes is store.Indexes<Text, Pending> {
  fn add_keys(edit self, _id: Text, pending: Pending) { @sender.add(pending.sender_id) }
}

// A strategy in its owner's workshop.
pub data Design { strategy: Strategy, saved_at: Moment }

pub type Title = Text
  where not it.is_blank() and it.char_count() <= max_title_length,
    "Enter a title of up to 60 characters."

pub type Blurb = Text where it.char_count() <= max_blurb_length, "Keep it to 500 characters."

// All that a host fills in. With no `closes_at`, they close the tournament by hand.
pub data Details { title: Title, blurb: Blurb = "", game: Game, closes_at: Moment? = none }

pub data Tournament { host_id: Text, details: Details, closed_at: Moment? = none }

// The job that closes a tournament can run late, so this goes by the time as well.
pub fn Tournament.is_open(self, now: Moment) -> Bool {
  claim if @closed_at is not none { not result }
  claim if @details.closes_at is some(deadline) and now >= deadline { not result }
  claim result
    or @closed_at is not none
    or (@details.closes_at is some(deadline) and now >= deadline)

  @closed_at is none and (@details.closes_at is not some(deadline) or now < deadline)
}

pub data TournamentIndexes { open: store.Index<Text>, closed: store.Index<Moment>, due: store.Due }

pub TournamentIndexes is store.Indexes<Text, Tournament> {
  fn add_keys(edit self, id: Text, tournament: Tournament) {
    if tournament.closed_at is some(closed_at) {
      @closed.add(closed_at)
    } else {
      @open.add(id)
      @due.add(tournament.details.closes_at)
    }
  }
}

// A copy of a strategy, so that tinkering in the workshop doesn't change what was entered.
pub data Entry { strategy_id: Text, strategy: Strategy }

// How one entry did. It has a bout for each of the tournament's records, and none for itself.
pub data Record { player_id: Text, strategy_name: Text, bouts: List<Bout?> }

pub data Results { pattern: Pattern, records: List<Record> }

pub type Counted = Int where 1 <= it <= max_tournaments, "Choose from 1 to 20."

// All that a season's host fills in. `counted` is how many of each player's best results count.
pub data Terms { title: Title, counted: Counted }

// A finished season's table is saved, so that it stands even if the way of scoring changes.
pub data Ending { at: Moment, tally: Tally }

pub data Season { host_id: Text, terms: Terms, ending: Ending? = none }

pub data SeasonIndexes { running: store.Index<Text>, finished: store.Index<Moment> }

pub SeasonIndexes is store.Indexes<Text, Season> {
  fn add_keys(edit self, id: Text, season: Season) {
    if season.ending is some(ending) { @finished.add(ending.at) } else { @running.add(id) }
  }
}

// A tournament's place in a season.
pub data Fixture { season_id: Text }

pub data FixtureIndexes { season: store.Index<Text> }

pub FixtureIndexes is store.Indexes<Text, Fixture> {
  fn add_keys(edit self, _id: Text, fixture: Fixture) { @season.add(fixture.season_id) }
}

pub type Fixtures = store.Table<Text, Fixture, store.InMemory, FixtureIndexes>

pub type State {
  // By user id. Show these to others, and not email addresses.
  pub names: store.Table<Text, UserName, store.InMemory, NameIndexes> = store.Table(),

  // By the id of whoever was invited. Those that were sent before senders were recorded have no
  // row.
  pub invitations: store.Table<Text, Pending, store.InMemory, PendingIndexes> = store.Table(),

  // By player and id.
  pub strategies: store.Table<(Text, Text), Private<Design>> = store.Table(),

  // By id.
  pub tournaments: store.Table<Text, Tournament, store.InMemory, TournamentIndexes> = store.Table(),

  // By tournament and player.
  pub entries: store.Table<(Text, Text), Private<Entry>> = store.Table(),

  // By tournament, once it has closed.
  pub results: store.Table<Text, Results> = store.Table(),

  // By tournament, and the positions of the two records in its results, lower first.
  pub matches: store.Table<(Text, Int, Int), Match> = store.Table(),

  // By id.
  pub seasons: store.Table<Text, Season, store.InMemory, SeasonIndexes> = store.Table(),

  // By tournament, so that none can be in two seasons. One that's in no season has no row.
  pub fixtures: Fixtures = store.Table(),
}

pub State is store.Tables

pub const database = saved_state.Database<State>.new()

// Users sign in with an email address that they've shown is theirs. Their session is in a cookie.
pub const store_options: saved_state.Options = saved_state.Options {
  members: members.Options {
    token_transport: :cookie,
    names: :confirmed_emails,
    // So that an admin who leaves can be removed by another.
    top_role: Role.admin.rank(),
  },
  // Closing is one change, and the usual 64 MiB isn't sure to hold it. See capacity.tests.
  max_change_bytes: 128 << 20,
}

pub State is saved_state.Stored {
  keeps_members = true
  keeps_jobs = true
  staff_role = Role.host.rank()  // The lowest rank for an export that takes `Staff`.

  // This runs after every change, whichever mutation, job or sign-up made it. If a rule is broken,
  // nothing is saved.
  fn rules(before: State, after: State, edit tx: saved_state.Tx) {
    // A new table won't compile until it's listed here. Beside each are its rules below, which
    // read it from `after` themselves.
    State {
      names: _,        // own_name, names_differ
      invitations: _,  // invitations_fit
      strategies: _,   // own_strategies
      tournaments: _,  // run_by_host, closing_is_final, game_is_fixed
      entries: _,      // own_entries, entries_lock, entries_fit
      results: _,      // results_are_final, closing_is_fair
      matches: _,      // results_are_final, closing_is_fair
      seasons: _,      // season_run_by_host, fixtures_lock, finishing_is_final, finishing_waits
      fixtures: _,     // placed_by_hosts, fixtures_lock, fixtures_fit, fixtures_are_real
    } = after

    // Each of these is tested at every change. `stet prove` also shows that no code can break it.
    own_name = tx.keeps_rule(
      "only a host can set someone else's name",
      rules.only_own_name(before, after, tx),
    )
    proved require own_name

    names_differ =
      tx.keeps_rule("nobody takes a name that another has", rules.names_differ(before, after))
    proved require names_differ

    invitations_fit =
      tx.keeps_rule("nobody has too many invitations out", rules.invitations_fit(before, after))
    proved require invitations_fit

    own_strategies = tx.keeps_rule(
      "only its owner changes a strategy",
      rules.only_own_strategies(before, after, tx),
    )
    proved require own_strategies

    run_by_host = tx.keeps_rule(
      "only its host or an admin runs a tournament",
      rules.run_by_host(before, after, tx),
    )
    proved require run_by_host

    closing_is_final = tx.keeps_rule(
      "a tournament isn't changed after closing",
      rules.closing_is_final(before, after, tx),
    )
    proved require closing_is_final

    own_entries =
      tx.keeps_rule("only its player changes an entry", rules.only_own_entries(before, after, tx))
    proved require own_entries

    entries_lock = tx.keeps_rule("entries lock at closing", rules.entries_lock(before, after, tx))
    proved require entries_lock

    entries_fit = tx.keeps_rule("a full tournament takes no more", rules.entries_fit(before, after))
    proved require entries_fit

    game_is_fixed = tx.keeps_rule(
      "the game isn't changed while anyone is entered",
      rules.game_is_fixed(before, after),
    )
    proved require game_is_fixed

    results_are_final =
      tx.keeps_rule("results never change", rules.results_are_final(before, after))
    proved require results_are_final

    closing_is_fair = tx.keeps_rule(
      "closing plays every pairing on the same terms",
      rules.closing_is_fair(before, after),
    )
    proved require closing_is_fair

    season_run_by_host = tx.keeps_rule(
      "only its host or an admin runs a season",
      season_rules.run_by_host(before, after, tx),
    )
    proved require season_run_by_host

    placed_by_hosts = tx.keeps_rule(
      "only someone who runs both puts a tournament in a season, or takes it out",
      season_rules.placed_by_hosts(before, after, tx),
    )
    proved require placed_by_hosts

    fixtures_lock = tx.keeps_rule(
      "a closed tournament's season, and how it counts there, never change",
      season_rules.fixtures_lock(before, after, tx),
    )
    proved require fixtures_lock

    fixtures_fit =
      tx.keeps_rule("a full season takes no more", season_rules.fixtures_fit(before, after))
    proved require fixtures_fit

    fixtures_are_real = tx.keeps_rule(
      "a fixture's tournament and season both exist",
      season_rules.fixtures_are_real(before, after),
    )
    proved require fixtures_are_real

    finishing_is_final = tx.keeps_rule(
      "a finished season isn't changed or added to",
      season_rules.finishing_is_final(before, after),
    )
    proved require finishing_is_final

    finishing_waits = tx.keeps_rule(
      "a season isn't finished before its results are in",
      season_rules.finishing_waits(before, after),
    )
    proved require finishing_waits

    // These never run. Testing the first would mean playing every match twice.
    if not tx.skips_proof {
      proved require rules.closing_plays_own_tables(before, after)
      proved require rules.results_stay_credited(before, after)
      proved require season_rules.finishing_adds_up(before, after)
      proved require season_rules.history_is_kept(before, after)
    }
  }
}
