// A type's message has its limit written out, so this checks that the two agree.
import server/scenarios
import ../share/lengths {
  max_blurb_length, max_nickname_length, max_strategy_name_length, max_title_length,
}
import ../share/season { max_tournaments }
import ./helpers/accounts { signed_in }
import ./helpers/timing { has_worked }
import ./main { play }

table Limit     | most: Int                | route: Str {
  title         | max_title_length         | "season_hosting/start"
  counted       | max_tournaments          | "season_hosting/start"
  blurb         | max_blurb_length         | "hosting/start"
  strategy_name | max_strategy_name_length | "strategies/add"
  nickname      | max_nickname_length      | "strategies/add"
}

const usual_game = `{"payoffs":{"both_share":3,"both_grab":1,"grabber":5,"sharer":0},"rounds":50,"percent_misheard":4}`
const row = `"move":"share","after_share":0,"after_grab":0`

// A request that's valid, unless `size` is over this limit.
fn body(limit: Limit, size: Int) -> Text {
  template = match limit {
    :title => Text(`{"terms":{"title":"TEXT","counted":1}}`)
    :counted => Text(`{"terms":{"title":"League","counted":SIZE}}`)
    :blurb => `{"details":{"title":"Cup","blurb":"TEXT","game":` + usual_game + "}}"
    :strategy_name => `{"strategy":{"name":"TEXT","rows":[{` + row + "}]}}"
    :nickname => `{"strategy":{"name":"Dove","rows":[{"nickname":"TEXT",` + row + "}]}}"
  }

  template.replace("TEXT", "é".repeat(size)).replace("SIZE", "{size}")
}

test "the server takes up to each limit, and names it in refusing more" with scenarios {
  play(() => {
    admin = signed_in("admin")
    for limit in Limit.all {
      expect has_worked(admin.post("/_calls/{limit.route}", body(limit, limit.most)))
      refusal = admin.post("/_calls/{limit.route}", body(limit, limit.most + 1))
      expect refusal.status() == 400 and refusal.contains(" to {limit.most}")
    }
  })
}
