import test_tabs { css, open_tab }
import server/scenarios
import ../helpers/accounts { joined }
import ../main { play }

test "the guide's examples show what it says, to visitors and players" with scenarios, test_tabs {
  play(() => {
    for tab in [open_tab("/"), joined("ann").open_tab("/guide")] {
      expect tab.count(css(".tape .misheard")) == 2 and tab.count(css(".tape .cause")) == 1
      expect tab.count(css(".tape .misunderstanding")) == 14
    }
  })
}
