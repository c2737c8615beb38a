import test_tabs { BrowserTab, css, wait }
import server/scenarios
import ../../share/classics { copycat, dove, grudger, hawk }
import ../account { joined, signed_in }
import ../entries { enter_with }
import ../hosting { cup, today_at }
import ../main { play }
import ../results { played_out, quiet_cup }
import ../state { Details }

// The cells of the row that has this text in it.
fn row(tab: BrowserTab, table: Str, text: Str) -> Text {
  tab.texts(css("{table} tbody tr")).first_where(it => it.contains(text)) else "no such row"
}

test "the podium and the standings show each player's figures" with scenarios, test_tabs {
  play(() => {
    (id, players) =
      played_out(quiet_cup, [("ann", copycat), ("bo", hawk), ("cy", dove), ("di", grudger)])
    tab = players[2].open_tab("/")
    expect tab.texts(css(".finished small")) == ["Mar 1, 2027 · 4 entries"]
    expect tab.is_visible("bo won with Hawk") and tab.is_visible("You came 4th")
    tab.click("Spring Cup")
    expect tab.address() == "/tournaments/{id}"
    expect tab.texts(css(".podium .place")) == ["1st", "Joint 2nd"]
    expect tab.texts(css(".podium h3")).sorted() == ["ann", "bo", "di"]
    expect tab.texts(css(".podium .score")) == ["156 points", "138 points"]

    // Each played 60 rounds. Copycat shared in 40 of them, and in the first of each leg with Hawk.
    expect row(tab, ".standings", "Hawk") == "1 bo Hawk 156 2.60 0% 4 0"
    expect row(tab, ".standings", "Copycat") == "2 ann Copycat 138 2.30 70% 2 0"
    expect row(tab, ".standings", "Dove") == "4 cy You Dove 120 2.00 100% 0 0"
  })
}

test "when the host closes, a waiting player's screen turns into the results"
    with scenarios, test_tabs {
  play(() => {
    (admin, ann) = (signed_in("admin"), joined("ann"))
    id = admin.send(Server.hosting.start(quiet_cup))
    enter_with(admin, id, dove)
    enter_with(ann, id, hawk)
    (hosts, anns) = (admin.open_tab("/tournaments/{id}"), ann.open_tab("/tournaments/{id}"))
    hosts.set_network(:lost_reply(1))
    hosts.click("Close and play")
    hosts.click("Close it")
    wait(30s)
    for tab in [hosts, anns] {
      expect tab.texts(css(".podium h3")) == ["ann", "Admin"]
      expect not tab.is_visible("Withdraw") and not tab.is_visible("Edit")
    }
  })
}

test "a tournament that closes with one entry has no winner" with scenarios, test_tabs {
  play(() => {
    admin = signed_in("admin")
    id = admin.send(Server.hosting.start(Details { ..cup, closes_at: today_at("09:02") }))
    enter_with(admin, id, dove)
    tab = admin.open_tab("/tournaments/{id}")
    wait(3m)
    expect tab.is_visible("It closed with fewer than two entries, so no matches were played.")
    tab.click("Tournaments")
    expect tab.is_visible("No matches were played") and not tab.is_visible("You came 1st")
  })
}
