// Leaving a table unsaved, and signing out.
//
// A table is a secret, so one that isn't saved doesn't stay on a device after its owner signs out.
// Stet's `erase_unsent_at_sign_out` won't do, since that also erases it when a session just ends.
import browser
import calls
import drafts
import router

const question = "Leave without saving this strategy?"

var has_unsaved_table = false
pub var is_signing_out = false

// Asks before the screen is left. The editor awaits this while it has changes that aren't saved.
pub fn guard_unsaved_table() {
  @has_unsaved_table = true
  _guard = on_exit(() => @has_unsaved_table = false)
  await router.ask_before_leaving(question)
}

// `Server.sign_out` would ask too, but doesn't give the answer, and nothing may be erased after a
// no.
pub action sign_out() {
  skip if running

  if @has_unsaved_table and not window.confirm(question) { return }
  @is_signing_out = true
  await next_draw()  // The guard has now stopped, and won't ask again.
  erase_drafts()
  Server.sign_out("/")
}

// A sign-out waits for any save that's on its way, and one that fails stores its draft again.
task erase_after_saves {
  await calls.at_sign_out(() => if @is_signing_out { erase_drafts() })
}

fn erase_drafts() {
  for draft in copy drafts.all { drafts.discard(draft) }

  // `discard` passes over a draft that's being sent, and can leave one from a closed tab.
  for key in Storage.keys(:unsent) { _ = Storage.set(:unsent, key, none) }
}
