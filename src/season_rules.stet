// The rules about seasons that state.stet holds every change to. As in rules.stet, they don't use
// access.stet.
import server/saved_state { Tx }
import ./roles { Role }
import ./rules { is_in_charge }
import ./state { State }

pub fn run_by_host(before: State, after: State, tx: Tx) -> Bool {
  after.seasons.all_changes(before.seasons, (_, was, now) => match was {
    none => tx.role >= Role.host.rank() and now?.host_id == tx.user_id
    some(earlier) =>
      is_in_charge(tx, earlier.host_id) and (now is none or now?.host_id == earlier.host_id)
  })
}
