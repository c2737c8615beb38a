// What the screens share.
import avatar { Avatar }
import drafts
import icons { Icon }
import page
import router
import widgets/dialog
import widgets/toasts
import widgets/tooltips
import ../../src/account
import ./leaving
import ./moves { Token }
import ./sign_in { SignInAgain }

// Goes around every screen, including those that a visitor sees.
pub view Layout(children: view()) {
  <title>"Share or Grab"</title>
  if Server.session_ended { <SignInAgain/> }

  // An invisible screen keeps its typing and its scroll position.
  <div class.signed-out={Server.session_ended}>children()</div>
  <dialog.ConfirmDialog/>
  <toasts.ToastList/>
  <tooltips.Tooltips/>

  // The last title wins, and the screen's may be private.
  if Server.session_ended { <title>"Sign in again"</title> }
}

// Goes around the screens that need an account.
pub view Shell(children: view()) in Layout {
  live name = await Server.account.my_name()
  live is_host = await Server.account.is_staff()
  live section = router.segments().first() else "tournaments"

  task live { await Server.follow_changes() }

  <div class="shell">
    <header>
      <Brand/>
      <nav>
        <a href="/" aria-current={if @section is "tournaments" | "seasons" { "page" }}>
          <Icon name={icons.trophy}/>"Tournaments"
        </a>
        <a href="/workshop" aria-current={if @section == "workshop" { "page" }}>
          <Icon name={icons.wrench}/>"Workshop"
        </a>
        <a href="/guide" aria-current={if @section == "guide" { "page" }}>
          <Icon name={icons.book_open}/>"How to play"
        </a>
        if @is_host {
          <a href="/people" aria-current={if @section == "people" { "page" }}>
            <Icon name={icons.users}/>"People"
          </a>
        }
      </nav>
      <div class="row">
        <a class="account-link" href="/account" aria-label="Your account">
          <Avatar name={@name}/><span class="wide-only">{@name}</span>
        </a>
        <button class="ghost small" on.click={leaving.sign_out()}>"Sign out"</button>
      </div>
    </header>
    <drafts.UnsavedDrafts/>
    children()
  </div>
}

pub view Brand() {
  <a class="brand" href="/">
    <span class="brand-mark" aria-hidden="true"><Token move={:share}/><Token move={:grab}/></span>
    "Share or Grab"
  </a>
}

// An input and its label. If what's typed is refused, Stet puts the reason after the label, inside
// the div.
pub view Field(label: Str, hint: Str = "", ...input) {
  var id = page.uuid()

  <div class="field">
    <label>
      {label} <input aria-describedby={if not hint.is_empty() { "hint-{@id}" }} .../>
    </label>
    if not hint.is_empty() { <small id="hint-{@id}" class="muted">{hint}</small> }
  </div>
}
