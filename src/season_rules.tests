// These tests break each rule on purpose, as those in rules.tests do.
import ./rules { broken_by, with_three_entries }
import ./state { Season, Terms }

const spring = Season { host_id: "hal", terms: Terms { title: "Spring", counted: 2 } }

// Hal hosts the tournament "cup" and the season "spring", and Ida the season "fall".
fn club() -> State {
  var db = with_three_entries()
  db.seasons.insert("spring", spring)
  db.seasons.insert("fall", Season { ..spring, host_id: "ida" })
  db
}

fn rename(edit db: State) {
  _ = db.seasons.update("spring", season => { season.terms.title = "Summer" })
}

test "only its host or an admin runs a season" {
  (rule, before) = ("only its host or an admin runs a season", club())
  for (user_id, role, may_run) in [
    ("hal", Role.host, true),
    ("ida", Role.admin, true),
    ("ida", Role.host, false),
    ("hal", Role.player, false),
  ] {
    expected = if may_run { none } else { some(rule) }
    expect broken_by(user_id, role, before: before, db => rename(edit db)) == expected
    expect broken_by(user_id, role, before: before, db => db.seasons.remove("spring")) == expected
  }

  expect broken_by("hal", :host, db => db.seasons.put("new", spring)) is none
  expect broken_by("hal", :player, db => db.seasons.put("new", spring)) == rule
  expect broken_by("ida", :admin, db => db.seasons.put("new", spring)) == rule
  expect broken_by("hal", :admin, before: before, db => db.seasons.put("fall", spring)) == rule
}
