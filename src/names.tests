// No two accounts come to have the same name.
import calls { Edit }
import server/scenarios { TestClient }
import ./account { UserName, joined }
import ./main { play }

const taken = "Someone in the club already has that name."

fn renaming(player: TestClient, name: UserName) -> Edit<UserName> {
  Edit.of(player.send(Server.account.my_name()), name)
}

test "a player can't rename themselves to the admin's name, or another player's" with scenarios {
  play(() => {
    (_, ann) = (joined("sam"), joined("ann"))
    expect ann.send(Server.account.rename(renaming(ann, each("Admin", "sam")))) fails e
      and e.message == taken
    expect ann.send(Server.account.my_name()) == "ann"
  })
}
