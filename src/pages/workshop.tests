import test_tabs { css }
import server/scenarios
import ../../share/classics { forgiver }
import ../account { joined }
import ../main { play }
import ../strategies

test "the workshop starts empty, and draws each strategy that's begun" with scenarios, test_tabs {
  play(() => {
    ann = joined("ann")
    tab = ann.open_tab("/workshop")
    expect tab.has_text(css(".empty"), "You haven't built a strategy yet.")
    tab.click("Start from Forgiver")
    tab.visit("/workshop")
    expect tab.texts(css(".mine h3, .mine p")) == ["Forgiver", "3 states"]
    expect tab.texts(css(".mine .state.share .name")) == ["Friendly", "Wary"]
    expect tab.texts(css(".mine .state.grab .name")) == ["Cross"]
    expect tab.attribute(css(".mine svg"), "aria-label")
      == "A shares, then A after a share and B after a grab. B shares, then A after a share and C after a grab. C grabs, then A after a share and C after a grab."
    expect ann.send(Server.strategies.mine()).map(it => it.strategy) == [forgiver]
  })
}
