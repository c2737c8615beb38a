import server/scenarios { served_routes }
import ./main { play }

// Each of these has a proof in privacy.stet or private_changes.stet.
const proved = """
  account/my_name account/rename
  entries/enter entries/entrants entries/mine entries/withdraw
  hosting/call_off hosting/close hosting/start hosting/update
  results/finished results/outcome results/replay
  season_hosting/delete season_hosting/finish season_hosting/put_in season_hosting/start
  season_hosting/take_out season_hosting/update
  season_table/finished season_table/one season_table/running
  seasons/one seasons/run_by_me
  strategies/add strategies/delete strategies/mine strategies/one strategies/update
  tournaments/awaiting_results tournaments/one tournaments/open
  """

// These are about accounts. They can't look inside a strategy or an entry, and access.tests tries
// them for other leaks.
const only_tested = """
  account/change_password account/is_admin account/is_staff account/join account/sign_in
  people/invite people/list people/set_disabled people/set_role people/withdraw
  reset/send_link reset/set_password
  """

// If this fails for a new export, give that a proof like the others, and then list it above.
test "no export is left out of the proofs unnoticed" with scenarios {
  play(() => {
    exports = served_routes()
      .filter_map(((_, path)) => path.strip_prefix("/_calls/").map(name => Text(name)))
    listed = "{proved} {only_tested}".words().list().map(name => Text(name))
    expect exports.filter(name => name.contains("/")).sorted() == listed.sorted()
  })
}
