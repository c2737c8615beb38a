// The server's routes.
import server/backend
import server/http
import server/jobs
import ./account
import ./account_mail
import ./closing
import ./entries
import ./hosting
import ./people
import ./reset
import ./results
import ./season_hosting
import ./season_table
import ./seasons
import ./state { database }
import ./strategies
import ./tournaments

pub fn config() -> http.Config {
  http.Config {
    // The log shows which row each mutation is about. No id here is a secret.
    logged_params: ["id"],
  }
}

// A file's add_routes serves its queries and mutations.
pub fn add(edit router: backend.Router) {
  account.add_routes(edit router)
  entries.add_routes(edit router)
  hosting.add_routes(edit router)
  people.add_routes(edit router)
  reset.add_routes(edit router)
  results.add_routes(edit router)
  season_hosting.add_routes(edit router)
  season_table.add_routes(edit router)
  seasons.add_routes(edit router)
  strategies.add_routes(edit router)
  tournaments.add_routes(edit router)
  backend.add_sign_out(edit router, database)
  router.background(() => account_mail.send_codes(database))
  router.background(() => account_mail.send_links(database))
  router.background(
    () => jobs.when_due(database, db => db.tournaments.times(it => it.due), closing.close_on_time)
  )
}

// Says who sent each request.
pub fn identify(request: backend.Credentials) -> backend.Identity {
  backend.identify(request, database.members())
}
