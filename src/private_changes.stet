// privacy.stet proves that no query tells of a secret. This proves that no mutation tells its
// caller of one either, or copies one to where a query would show it. Nothing here is ever run.
import calls { CallError, Edit, Seen }
import error
import server/backend { Staff, Tx, User }
import ../share/game { Game }
import ../share/strategy { Strategy }
import ./account
import ./entries { OwnEntry }
import ./hosting
import ./privacy { Holds, Reply, look_alike, reply, start_alike }
import ./season_hosting
import ./seasons { SeasonListing }
import ./state { Details, State, Terms, UserName }
import ./strategies { SavedStrategy }
import ./tournaments { Listing }

// Two states that one caller changes in turn, and someone who looks at them, who may be anyone.
pub data Worlds { one: State, other: State, tx: Tx, user: User, viewer_id: Text }
  where user.id == tx.user_id

data DryRun<T> { reply: Reply<T>, db: State }

fn run<T>(
  db: State,
  tx: Tx,
  change: fn(edit State, edit Tx) -> T fails CallError | error.Error,
) -> DryRun<T> fails nothing {
  var draft = copy db, draft_tx = copy tx

  // allow(lost-edit): it's a dry run
  sent = reply(() => change(edit draft, edit draft_tx))
  DryRun { reply: sent, db: draft }
}

// If the worlds looked alike to the caller, they get the same reply in both.
spec fn Worlds.reply_alike<T>(self, first: DryRun<T>, second: DryRun<T>) -> Bool {
  if start_alike(@one, @other, @user.id) { identical(first.reply, second.reply) } else { true }
}

// If they looked alike to the viewer, and the change is saved in both, then they still do.
spec fn Worlds.stay_alike<T>(self, first: DryRun<T>, second: DryRun<T>) -> Bool {
  not (start_alike(@one, @other, @viewer_id)
      and first.reply is :sent(_)
      and second.reply is :sent(_))
    or look_alike(first.db, second.db, @viewer_id)
}

fn Worlds.agree<T>(
  self,
  change: fn(edit State, edit Tx) -> T fails CallError | error.Error,
) -> Holds {
  (first, second) = (run(@one, @tx, change), run(@other, @tx, change))
  proof_only(@reply_alike(first, second) and @stay_alike(first, second))
}

// ## The same call in both worlds

pub fn account_rename(worlds: Worlds, change: Edit<UserName>) -> Holds {
  claim result

  worlds.agree((db, _) => account.rename(worlds.user, edit db, change))
}

pub fn strategies_add(worlds: Worlds, strategy: Strategy) -> Holds {
  claim result

  worlds.agree((db, tx) => strategies.add(worlds.user, edit db, edit tx, strategy))
}

pub fn strategies_update(worlds: Worlds, id: Text, change: Edit<Strategy>) -> Holds {
  claim result

  worlds.agree((db, tx) => strategies.update(worlds.user, edit db, edit tx, id, change))
}

pub fn strategies_delete(worlds: Worlds, seen: Seen<SavedStrategy>) -> Holds {
  claim result

  worlds.agree((db, tx) => strategies.delete(worlds.user, edit db, edit tx, seen))
}

pub fn entries_enter(
  worlds: Worlds,
  id: Text,
  game: Seen<Game>,
  chosen: Seen<SavedStrategy>,
  replacing: Seen<OwnEntry?>,
) -> Holds {
  claim result

  worlds.agree(
    (db, tx) => entries.enter(worlds.user, edit db, edit tx, id, game, chosen, replacing)
  )
}

pub fn entries_withdraw(worlds: Worlds, id: Text, seen: Seen<OwnEntry>, if_kept: Bool) -> Holds {
  claim result

  worlds.agree(
    (db, tx) => entries.withdraw(worlds.user, edit db, edit tx, id, seen, only_if_kept: if_kept)
  )
}

pub fn hosting_start(worlds: Worlds, staff: Staff, details: Details, season_id: Text?) -> Holds {
  claim result

  worlds.agree((db, tx) => hosting.start(staff, edit db, edit tx, details, season_id: season_id))
}

pub fn hosting_update(worlds: Worlds, staff: Staff, id: Text, change: Edit<Details>) -> Holds {
  claim result

  worlds.agree((db, tx) => hosting.update(staff, edit db, edit tx, id, change))
}

pub fn hosting_call_off(worlds: Worlds, staff: Staff, seen: Seen<Listing>) -> Holds {
  claim result

  proof privacy.same_entrants(worlds.one, worlds.other, worlds.user)
  worlds.agree((db, tx) => hosting.call_off(staff, edit db, edit tx, seen))
}

// Closing is meant to show how the entries played, so this only compares its reply.
// The claims of `closing.close` say what it saves.
pub fn hosting_close(worlds: Worlds, staff: Staff, seen: Seen<Listing>) -> Holds {
  claim result

  proof privacy.same_entrants(worlds.one, worlds.other, worlds.user)
  first = run(worlds.one, worlds.tx, (db, tx) => hosting.close(staff, edit db, edit tx, seen))
  second = run(worlds.other, worlds.tx, (db, tx) => hosting.close(staff, edit db, edit tx, seen))
  proof_only(worlds.reply_alike(first, second))
}

pub fn season_hosting_start(worlds: Worlds, staff: Staff, terms: Terms) -> Holds {
  claim result

  worlds.agree((db, tx) => season_hosting.start(staff, edit db, edit tx, terms))
}

pub fn season_hosting_update(worlds: Worlds, staff: Staff, id: Text, change: Edit<Terms>) -> Holds {
  claim result

  worlds.agree((db, tx) => season_hosting.update(staff, edit db, edit tx, id, change))
}

pub fn season_hosting_delete(worlds: Worlds, staff: Staff, seen: Seen<SeasonListing>) -> Holds {
  claim result

  worlds.agree((db, tx) => season_hosting.delete(staff, edit db, edit tx, seen))
}

pub fn season_hosting_finish(worlds: Worlds, staff: Staff, seen: Seen<SeasonListing>) -> Holds {
  claim result

  worlds.agree((db, tx) => season_hosting.finish(staff, edit db, edit tx, seen))
}

pub fn season_hosting_put_in(
  worlds: Worlds,
  staff: Staff,
  id: Text,
  tournament_id: Text,
  leaving: Seen<Text?>,
) -> Holds {
  claim result

  worlds.agree(
    (db, tx) => season_hosting.put_in(staff, edit db, edit tx, id, tournament_id, leaving)
  )
}

pub fn season_hosting_take_out(
  worlds: Worlds,
  staff: Staff,
  id: Text,
  tournament_id: Text,
) -> Holds {
  claim result

  worlds.agree((db, tx) => season_hosting.take_out(staff, edit db, edit tx, id, tournament_id))
}

// ## Arguments that are secrets themselves

// A change to the caller's workshop leaves all that anyone else can see as it was.
fn Worlds.hides<T>(
  self,
  change: fn(edit State, edit Tx) -> T fails CallError | error.Error,
) -> Holds {
  dry_run = run(@one, @tx, change)
  proof_only(@viewer_id == @user.id or look_alike(@one, dry_run.db, @viewer_id))
}

pub fn adding_is_hidden(worlds: Worlds, strategy: Strategy) -> Holds {
  claim result

  worlds.hides((db, tx) => strategies.add(worlds.user, edit db, edit tx, strategy))
}

pub fn updating_is_hidden(worlds: Worlds, id: Text, change: Edit<Strategy>) -> Holds {
  claim result

  worlds.hides((db, tx) => strategies.update(worlds.user, edit db, edit tx, id, change))
}

pub fn deleting_is_hidden(worlds: Worlds, seen: Seen<SavedStrategy>) -> Holds {
  claim result

  worlds.hides((db, tx) => strategies.delete(worlds.user, edit db, edit tx, seen))
}

// Others can tell that the caller has entered or withdrawn, but not with which strategy.
pub fn what_is_entered_is_hidden(
  worlds: Worlds,
  id: Text,
  game: Seen<Game>,
  chosen: (Seen<SavedStrategy>, Seen<SavedStrategy>),
  replacing: (Seen<OwnEntry?>, Seen<OwnEntry?>),
) -> Holds {
  claim result

  Worlds { one, other, tx: start, user, viewer_id } = worlds
  first = run(one, start, (db, tx) => {
    entries.enter(user, edit db, edit tx, id, game, chosen.0, replacing.0)
  })

  second = run(other, start, (db, tx) => {
    entries.enter(user, edit db, edit tx, id, game, chosen.1, replacing.1)
  })

  proof_only(viewer_id == user.id or worlds.stay_alike(first, second))
}

pub fn what_is_withdrawn_is_hidden(
  worlds: Worlds,
  id: Text,
  seen: (Seen<OwnEntry>, Seen<OwnEntry>),
  if_kept: (Bool, Bool),
) -> Holds {
  claim result

  Worlds { one, other, tx: start, user, viewer_id } = worlds
  first = run(
    one,
    start,
    (db, tx) => entries.withdraw(user, edit db, edit tx, id, seen.0, only_if_kept: if_kept.0),
  )
  second = run(
    other,
    start,
    (db, tx) => entries.withdraw(user, edit db, edit tx, id, seen.1, only_if_kept: if_kept.1),
  )
  proof_only(viewer_id == user.id or worlds.stay_alike(first, second))
}
