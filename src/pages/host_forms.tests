// What the forms for a tournament and for a season have in common.
import test_tabs { css }
import server/scenarios
import ../helpers/accounts { signed_in }
import ../helpers/season_steps { new_season }
import ../helpers/tournament_steps { cup }
import ../hosting
import ../main { play }

test "each of a host's forms keeps its typing through a reload, and drops it at Cancel"
    with scenarios, test_tabs {
  play(() => {
    admin = signed_in("admin")
    (id, season_id) = (admin.send(Server.hosting.start(cup)), new_season(admin))
    (address, heading, title, way_back) = each<(Text, Text, Text, Text)>(
      ("/new-tournament", "Host a tournament", "", "/"),
      ("/tournaments/{id}/edit", "Edit the tournament", "Spring Cup", "/tournaments/{id}"),
      ("/new-season", "Start a season", "", "/"),
      ("/seasons/{season_id}/edit", "Edit the season", "League", "/seasons/{season_id}"),
    )

    tab = admin.open_tab(address)
    expect tab.texts(css("h1")) == [heading]
    tab.type("Title", "Winter")
    tab.reload()
    expect tab.value("Title") == "Winter"
    tab.click("Cancel")
    expect tab.address() == way_back
    tab.back()
    expect tab.value("Title") == title
  })
}
