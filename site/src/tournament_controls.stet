// The buttons with which a host runs a tournament.
import icons { Icon }
import router
import ../../share/game { is_enough_to_play }
import ../../src/hosting
import ../../src/tournaments { Listing }
import ./decisions
import ./wording { entry_count }

pub view TournamentControls(listing: Listing) {
  live decision = decisions.confirming(listing)

  <div class="row">
    <a class="button ghost" href="/tournaments/{listing.id}/edit">
      <Icon name={icons.pencil}/>"Edit"
    </a>
    <button
      class="ghost"
      on.click={
        detail = "It's removed with its {entry_count(listing)}. Players keep their strategies."
        question = "Call off {listing.details.title}?"
        if await @decision.ask(question, detail, "Call it off", is_destructive: true)
            is some(seen) {
          await Server.hosting.call_off(seen)
          router.push("/")
        }
      }
    >
      <Icon name={icons.ban}/>"Call off"
    </button>
    <button
      disabled={not is_enough_to_play(listing.entry_count)}
      on.click={
        detail =
          "Its {entry_count(listing)} lock, and every one meets every other. This can't be undone."
        if await @decision.ask("Close {listing.details.title} now?", detail, "Close it")
            is some(seen) {
          await Server.hosting.close(seen)
        }
      }
    >
      <Icon name={icons.swords}/>"Close and play"
    </button>
  </div>
}
