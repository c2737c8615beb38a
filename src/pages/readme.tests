import test_tabs { css, open_tab }
import server/scenarios
import ../helpers/accounts { join_by_form, sign_in_by_form }
import ../main { play }

test "the tournament in README.md plays as it says" with scenarios, test_tabs {
  play(() => {
    tab = open_tab("/")
    sign_in_by_form(tab, "admin", "a-password")
    tab.click("Host a tournament")
    tab.type("Title", "First Cup")
    tab.type("Rounds in each leg", "10")
    tab.type("Moves misheard (%)", "0")
    tab.click("Open for entries")
    tab.click("Sign out")
    for (name, classic) in [("ann", "Copycat"), ("bo", "Hawk")] {
      join_by_form(tab, name)
      for label in ["Workshop", "Start from {classic}", "Enter", "Sign out"] { tab.click(label) }
    }

    sign_in_by_form(tab, "admin", "a-password")
    for label in ["First Cup", "Close and play", "Close it"] { tab.click(label) }
    expect tab.texts(css(".podium :is(h3, b)")) == ["bo", "28", "ann", "18"]
    tab.click(css(".head-to-head a", text: "28"))
    tab.click("Play")
    expect tab.texts(css(".feuds button"))
      == ["Rounds 1–10 bo grabbed first. This feud was coming anyway."]
  })
}
