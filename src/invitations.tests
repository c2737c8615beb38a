// What becomes of an invitation when whoever sent it is disabled or demoted.
import server/scenarios { TestClient, anonymous, checkpoint }
import ./account { mailed_code, signed_in }
import ./main { play }
import ./people { invited }
import ./reset
import ./roles { Role }

// Returns the code in the link that's mailed.
pub fn link_from(sender: TestClient, name: Str, role: Role = :player) -> Text {
  since = checkpoint()
  sender.send(Server.people.invite(name, "{name}@example.com", role))
  mailed_code(name, since)
}

// Uses a link, and returns whether it worked.
pub fn lets_in(link: Str) -> Bool {
  anonymous().send(Server.reset.set_password(link, "a-password")) catch e {
    expect e.kind is :invalid
    return false
  }

  true
}

test "an admin who is removed can't come back by their own invitation" with scenarios {
  play(() => {
    (admin, (eve, eve_id)) = (signed_in("admin"), invited("eve", :admin))
    link = link_from(eve, "eve2", :admin)
    admin.send(
      each(Server.people.set_disabled(eve_id, true), Server.people.set_role(eve_id, :player))
    )

    expect not lets_in(link)
  })
}
