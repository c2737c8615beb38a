import test_tabs { css, open_blank_tab, wait }
import server/scenarios
import ../../share/classics { copycat, dove, hawk }
import ../../share/game { Game, Payoffs }
import ../helpers/accounts { invited, joined, sign_in_by_form, signed_in }
import ../helpers/club { Club, club }
import ../helpers/timing { today_at }
import ../helpers/tournament_steps { close_tournament, cup, enter_with }
import ../hosting
import ../main { play }
import ../tournaments { Details }

test "a host fills in a tournament, and players see the same game" with scenarios, test_tabs {
  play(() => {
    (_, ann, tab) = (invited("hal", :host), joined("ann"), open_blank_tab())
    tab.set_time_zone("Europe/Berlin")
    tab.visit("/")
    sign_in_by_form(tab, "hal", "a-password")
    tab.click("Host a tournament")
    tab.type("Title", "Stag Night")
    tab.click("Stag hunt")
    tab.type("One grabs: the sharer gets", "1")
    tab.type("Rounds in each leg", "30")
    tab.type("Moves misheard (%)", "6")
    tab.type("Closing time (optional)", "2027-03-01T13:00")
    tab.click("Open for entries")
    details = copy ann.send(Server.tournaments.open())[0].listing.details
    expect details.closes_at == today_at("12:00")
    expect details.game == Game {
      payoffs: Payoffs { both_share: 5, both_grab: 2, grabber: 3, sharer: 1 },
      rounds: 30,
      percent_misheard: 6,
    }

    anns = ann.open_tab("/")
    expect anns.texts(css(".open dd")) == ["0", "2 × 30", "6%"]
      and not anns.is_visible("Host a tournament")
    anns.click("Stag Night")
    expect anns.texts(css(".payoffs b")) == ["You get 5", "You get 1", "You get 3", "You get 2"]
    expect anns.texts(css(".payoffs small"))
      == ["They get 5", "They get 3", "They get 1", "They get 2"]
    expect anns.is_visible("Grabbing pays more than sharing only when the other side grabs too.")
    expect anns.texts(css(".facts dd"))
      == ["2 legs of 30 rounds", "6%, which is 4 of a leg's 60 moves"]
    expect not anns.is_visible("Edit") and not anns.is_visible("Close and play")
  })
}

test "a host chooses Chicken, is told when grabbing pays, and it's played with those payoffs"
    with scenarios, test_tabs {
  play(() => {
    Club { hal, ann, bo, .. } = club()
    tab = hal.open_tab("/new-tournament")
    tab.click("Chicken")
    grabber = "One grabs: the grabber gets"
    labels = [
      "Both share: each gets",
      "Both grab: each gets",
      grabber,
      "One grabs: the sharer gets",
    ]
    expect labels.map(label => tab.value(label)) == ["3", "0", "5", "1"]
    expect tab.is_visible("Grabbing pays more than sharing only when the other side shares.")
    tab.type(grabber, "3")
    expect tab.is_visible("Grabbing never pays more than sharing.")

    tab.click("Chicken")
    tab.type("Title", "Cup")
    tab.type("Rounds in each leg", "10")
    tab.type("Moves misheard (%)", "0")
    tab.click("Open for entries")
    id = copy hal.send(Server.tournaments.open())[0].listing.id
    enter_with(ann, id, copycat)
    enter_with(bo, id, hawk)
    close_tournament(hal, id)
    wait(3s)
    expect tab.texts(css(".podium :is(h3, b)")) == ["bo", "10", "ann", "2"]
  })
}

test "a host is told what's wrong with a form" with scenarios, test_tabs {
  play(() => {
    tab = signed_in("admin").open_tab("/new-tournament")
    tab.type("Title", "Cup")
    tab.type("Moves misheard (%)", "51")
    tab.click("Open for entries")
    expect tab.texts(css(".field-error")) == ["Choose from 0% to 50%."]
    tab.type("Moves misheard (%)", "5")
    tab.type("Closing time (optional)", "2027-02-01T12:00")
    tab.click("Open for entries")
    expect tab.texts(css(".field .field-error")) == ["That time has already passed."]
  })
}

test "the game locks under a host's hands when someone enters, and the rest still saves"
    with scenarios, test_tabs {
  play(() => {
    (admin, ann) = (signed_in("admin"), joined("ann"))
    id = admin.send(Server.hosting.start(cup))
    tab = admin.open_tab("/tournaments/{id}/edit")
    tab.type("Title", "Summer Cup")
    tab.type("Rounds in each leg", "20")
    enter_with(ann, id, dove)
    wait(3s)
    expect tab.is_disabled("Rounds in each leg") and tab.value("Rounds in each leg") == "50"
    tab.click("Save")
    expect tab.texts(css("h1")) == ["Summer Cup"]
    expect ann.send(Server.tournaments.one(id)).listing.details.game == cup.game
  })
}

test "a host calls a tournament off, and those looking at it are told" with scenarios, test_tabs {
  play(() => {
    admin = signed_in("admin")
    id = admin.send(Server.hosting.start(cup))
    (tab, anns) = (admin.open_tab("/tournaments/{id}"), joined("ann").open_tab("/tournaments/{id}"))
    expect tab.is_disabled("Close and play")
    tab.click("Call off")
    tab.click("Call it off")
    expect tab.has_text(css(".empty"), "Nothing is open just now.")
    wait(3s)
    expect anns.is_visible("There's no such tournament. It may have been called off.")
  })
}

test "a closing time that's far in the future holds nothing else up" with scenarios, test_tabs {
  play(() => {
    admin = signed_in("admin")
    tab = admin.open_tab("/new-tournament")
    tab.type("Title", "The Long Game")
    tab.type("Closing time (optional)", "9999-12-31T23:59")
    tab.click("Open for entries")
    expect tab.has_text(css("hgroup"), "Dec 31, 9999")

    _ = admin.send(Server.hosting.start(Details { ..cup, closes_at: today_at("09:02") }))
    tab.click("Tournaments")
    wait(3m)
    expect tab.texts(css(".open h3")) == ["The Long Game"]
      and tab.texts(css(".finished a")) == ["Spring Cup"]
  })
}

test "a player who finds a host's screens is told why there's no form" with scenarios, test_tabs {
  play(() => {
    id = signed_in("admin").send(Server.hosting.start(cup))
    tab = joined("ann").open_tab(each("/new-tournament", "/tournaments/{id}/edit"))
    expect tab.count(css("form")) == 0 and tab.has_text(css(".alert"), "host")
  })
}
