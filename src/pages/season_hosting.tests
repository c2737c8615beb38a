import test_tabs { css, wait }
import server/scenarios
import ../../share/classics { copycat, dove }
import ../helpers/accounts { invited, joined, signed_in }
import ../helpers/club { Club, club }
import ../helpers/season_steps { finish_season, new_season, put_into }
import ../helpers/tournament_steps { close_tournament, cup, played_out, quiet_cup }
import ../hosting
import ../main { play }
import ../state { Details }

const counted = "How many of each player's best results count"

test "a host starts a season, edits it and deletes it" with scenarios, test_tabs {
  play(() => {
    tab = invited("hal", :host).0.open_tab("/new-season")
    tab.type("Title", "Winter")
    tab.type(counted, each("0", "21"))
    tab.click("Start the season")
    expect tab.texts(css(".field-error")) == ["Choose from 1 to 20."]
    tab.type(counted, "3")
    tab.click("Start the season")
    expect tab.texts(css("h1")) == ["Winter"]
      and tab.has_text(css("main > header"), "best 3 results")

    anns = joined("ann").open_tab(tab.address())
    expect anns.texts(css("main button, main .button")) == []
    tab.click("Edit")
    tab.type(counted, "2")
    tab.click("Save")
    expect tab.has_text(css("main > header"), "best 2 results")

    tab.click("Delete")
    tab.click("Delete it")
    wait(3s)
    expect tab.address() == "/"
      and anns.is_visible("There's no such season. It may have been deleted.")
  })
}

test "the number that count locks under a host's hands when a tournament closes, and the rest still saves"
    with scenarios, test_tabs {
  play(() => {
    people = club()
    id = people.season(2)
    tab = people.hal.open_tab("/seasons/{id}/edit")
    tab.type("Title", "Winter")
    tab.type(counted, "7")
    _ = people.play(:one, id)
    wait(3s)
    expect tab.is_disabled(counted) and tab.value(counted) == "2"
    tab.click("Save")
    expect tab.texts(css("h1")) == ["Winter"] and not tab.is_visible("Delete")
  })
}

test "a host is offered just the tournaments that they may put in or take out"
    with scenarios, test_tabs {
  play(() => {
    (hal, ida, admin) = (invited("hal", :host).0, invited("ida", :host).0, signed_in("admin"))
    (his, older) = (new_season(hal), new_season(hal))
    hers = new_season(ida)
    loose = hal.send(Server.hosting.start(Details { ..cup, title: "Loose" }))
    moving = hal.send(Server.hosting.start(Details { ..cup, title: "Moving" }, season_id: older))
    put_into(admin, hers, hal.send(Server.hosting.start(Details { ..cup, title: "Lent" })))
    put_into(admin, his, ida.send(Server.hosting.start(Details { ..cup, title: "Borrowed" })))
    _ = ida.send(Server.hosting.start(cup))

    tab = hal.open_tab("/seasons/{his}")
    expect tab.texts(css("option"))
      == ["Put in an open tournament…", "Loose", "Moving (now in League)"]
    for (id, button) in [(loose, "Put it in"), (moving, "Move it here")] {
      tab.type("Tournament to put in", id)
      tab.click(button)
    }

    expect tab.texts(css(".to-come a")) == ["Loose", "Moving", "Borrowed"]
    expect tab.count(css("select")) == 0 and not tab.is_visible("Take out Borrowed")
    tab.click("Take out Loose")
    expect tab.texts(css(".to-come a")) == ["Moving", "Borrowed"]
    expect ida.open_tab("/seasons/{his}").texts(css("main button, main select")) == []
  })
}

test "a host is told why a season can't finish yet, and then confirms its champion"
    with scenarios, test_tabs {
  play(() => {
    people = club()
    id = people.season(2)
    (_, _) = (people.play(:one, id), people.open(:three, id))
    tab = people.hal.open_tab("/seasons/{id}")
    tab.click("Finish the season")
    tab.click("Finish it")
    expect tab.screen().contains("The season can't finish yet, since Three is still open.")

    tab.click("Take out Three")
    tab.click("Finish the season")
    expect tab.has_text(css("dialog"), "bo becomes champion.")
    tab.click("Cancel")
    expect tab.texts(css(".leaders")) == ["Leader: bo with Hawk"]

    tab.set_network(:lost_reply(1))
    tab.click("Finish the season")
    tab.click("Finish it")
    wait(30s)
    expect tab.texts(css(".leaders")) == ["Champion: bo with Hawk"]
    expect tab.count(css("main > header :is(a, button)")) == 0
    expect not tab.is_visible("Tournament to put in")
  })
}

test "a host is told that two who are level become joint champions" with scenarios, test_tabs {
  play(() => {
    Club { hal, ann, bo, .. } = club()
    id = new_season(hal)
    _ = played_out(hal, quiet_cup, [(ann, dove), (bo, copycat)], season_id: id)
    tab = hal.open_tab("/seasons/{id}")
    expect tab.texts(css(".season-table tbody tr")) == ["1 ann Dove 2 1 2", "1 bo Copycat 2 1 2"]
    tab.click("Finish the season")
    expect tab.has_text(css("dialog"), "ann and bo become joint champions.")
    tab.click("Finish it")
    expect tab.texts(css(".leaders")) == ["Joint champions: ann and bo"]
  })
}

test "a season that gave no points is finished with no champion, and leaves the home page"
    with scenarios, test_tabs {
  play(() => {
    people = club()
    id = people.season(2)
    lonely = people.play_alone(people.di, id)
    _ = people.open(:three, id)
    (tab, home) = (people.hal.open_tab("/seasons/{id}"), people.di.open_tab("/"))
    expect home.texts(css(".seasons a")) == ["League"] and tab.count(css(".first-place")) == 0
    tab.click("Finish the season")
    expect tab.has_text(css("dialog"), "Whoever is first becomes champion.")
    tab.click("Cancel")

    tab.click("Take out Three")
    tab.click("Finish the season")
    no_champion = "This season has no champion, since none of its tournaments gave points."
    expect tab.has_text(css("dialog"), no_champion)
    tab.click("Finish it")
    wait(3s)
    expect tab.texts(css(".first-place")) == [no_champion]
    expect tab.has_text(css(".season-table"), "Nobody earned points")
    expect tab.count(css("main > header :is(a, button)")) == 0
    expect home.texts(css("h2")) == ["Results"]

    home.visit("/tournaments/{lonely}")
    home.click("League")
    expect home.texts(css(".first-place")) == [no_champion]
  })
}

test "a player who finds a season's forms is told why they aren't there" with scenarios, test_tabs {
  play(() => {
    id = new_season(signed_in("admin"))
    tab = joined("ann").open_tab(each("/new-season", "/seasons/{id}/edit"))
    expect tab.count(css("form")) == 0 and tab.has_text(css(".alert"), "host")
  })
}

test "a host chooses one of their own seasons for a new tournament, or none"
    with scenarios, test_tabs {
  play(() => {
    people = club()
    (finished, id) = (people.season(1, title: "Autumn"), people.season(2))
    _ = people.play(:one, finished)
    finish_season(people.hal, finished)
    _ = new_season(signed_in("admin"))

    is_from_season = each(true, false)
    tab = people.hal.open_tab(if is_from_season { "/seasons/{id}" } else { "/" })
    tab.click("Host a tournament")
    expect tab.texts(css("option")) == ["No season", "League"]
    tab.type("Title", "Cup")
    tab.click("Open for entries")
    expect tab.texts(css("h1")) == ["Cup"]
    expect tab.texts(css(".season"))
      == if is_from_season { ["Part of the season League"] } else { [] }
  })
}

test "the season that a host chose is still used after a reload" with scenarios, test_tabs {
  play(() => {
    admin = signed_in("admin")
    id = new_season(admin)
    tab = admin.open_tab("/new-tournament")
    tab.type("Season", id)
    tab.type("Title", "Cup")
    tab.reload()
    tab.click("Open for entries")
    expect tab.texts(css(".season")) == ["Part of the season League"]
  })
}

test "a full season isn't offered for another tournament, until it has room again"
    with scenarios, test_tabs {
  play(() => {
    people = club()
    (_, id) = (people.season(2, title: "Winter"), people.season(2))
    _ = people.open(:one, none)
    for _ in 0..19 { _ = people.play(:three, id) }
    (tab, form) = (people.hal.open_tab("/seasons/{id}"), people.hal.open_tab("/new-tournament"))
    offers = css("a[href^='/new-tournament'], [aria-label='Tournament to put in']")
    expect tab.count(offers) == 2 and form.texts(css("option")) == ["No season", "League", "Winter"]

    last = people.open(:two, id)
    is_played = each(true, false)
    if is_played { close_tournament(people.hal, last) }
    wait(3s)
    expect tab.count(offers) == 0 and form.texts(css("option")) == ["No season", "Winter"]
    expect tab.is_visible("This season is full, with 20 tournaments.")
    if is_played { return }

    tab.click("Take out Two")
    wait(3s)
    expect tab.count(offers) == 2 and form.texts(css("option")) == ["No season", "League", "Winter"]
  })
}

test "a host whose season is full is told so, and can host in no season instead"
    with scenarios, test_tabs {
  play(() => {
    admin = signed_in("admin")
    if each(false, true) { _ = new_season(admin) }
    id = new_season(admin)
    for _ in 0..19 { _ = admin.send(Server.hosting.start(cup, season_id: id)) }
    is_from_link = each(false, true)
    tab = admin.open_tab("/new-tournament")
    tab.type("Season", id)
    expect tab.count(css("form .alert")) == 0
    _ = admin.send(Server.hosting.start(cup, season_id: id))
    if is_from_link { tab.visit("/new-tournament?season={id}") }
    wait(3s)
    expect tab.has_text(css("form .alert"), "can't take another tournament")
    expect tab.count(css("option[value='{id}']")) == 0
    tab.type("Title", "Cup")
    tab.click("Open for entries")
    expect tab.texts(css("h1")) == ["Cup"] and tab.count(css(".season")) == 0
  })
}

test "a host who is just too late for a season's last place is refused, and keeps their typing"
    with scenarios, test_tabs {
  play(() => {
    admin = signed_in("admin")
    id = new_season(admin)
    for _ in 0..19 { _ = admin.send(Server.hosting.start(cup, season_id: id)) }
    tab = admin.open_tab("/new-tournament")
    tab.type("Season", id)
    tab.type("Title", "Cup")
    tab.set_network(:late_request(5s), only: "hosting/start")
    tab.click("Open for entries")
    _ = admin.send(Server.hosting.start(cup, season_id: id))
    wait(10s)
    tab.set_network(:ok)
    expect tab.has_text(css(".form-error"), "That season is full. It holds 20 tournaments.")
    tab.click("Open for entries")
    expect tab.texts(css("h1")) == ["Cup"] and tab.count(css(".season")) == 0
  })
}
