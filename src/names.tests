// No two accounts come to have the same name.
import calls { Edit }
import server/scenarios { TestClient }
import ./account { UserName, joined }
import ./main { play }

const taken = "Someone in the club already has that name."

fn renaming(player: TestClient, name: UserName) -> Edit<UserName> {
  Edit.of(player.send(Server.account.my_name()), name)
}

test "a player can't rename themselves to the admin's name, or another player's" with scenarios {
  play(() => {
    (_, ann) = (joined("sam"), joined("ann"))
    expect ann.send(Server.account.rename(renaming(ann, each("Admin", "sam")))) fails e
      and e.message == taken
    expect ann.send(Server.account.my_name()) == "ann"
  })
}

test "names are the same if they differ only in case or spacing" {
  same = each("sam lee", "SAM LEE", " Sam  Lee ", "Sam\tLee", "Sam \u{a0}Lee\u{a0}")
  expect key_of(same) == key_of("Sam Lee")
  expect key_of(each("SamLee", "Sam Le e", "Sam L", "Sám Lee", "Lee Sam")) != key_of("Sam Lee")
  expect key_of(each("ZOË", "Zoe\u{308}")) == key_of("zoë")
}
