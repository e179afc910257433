// An invitation ends when its sender loses the right to send it.
import server/scenarios { TestClient, anonymous, checkpoint }
import ./account { mailed_code, signed_in }
import ./main { play }
import ./people { id_of }
import ./reset
import ./roles { Role }

with scenarios

pub fn address(name: Str) -> Text { "{name.lower_ascii()}@example.com" }

// Returns the code in the link that's mailed to them.
pub fn invite(sender: TestClient, name: Str, role: Role) -> Text {
  since = checkpoint()
  sender.send(Server.people.invite(name, address(name), role))
  mailed_code(name, since)
}

// Chooses a password by a mailed link, and returns whether the link worked.
pub fn accept(code: Str) -> Bool {
  anonymous().send(Server.reset.set_password(code, "a-password")) catch refusal {
    expect refusal.message == "This link has been used or has expired."
    return false
  }

  true
}

// Returns the first admin, a second who is called Eve, and a manager who is called Mo.
pub fn open_office() -> (TestClient, TestClient, TestClient) {
  admin = signed_in("admin")
  expect accept(invite(admin, "Eve", :admin)) and accept(invite(admin, "Mo", :manager))
  (admin, signed_in("eve"), signed_in("mo"))
}

test "nobody becomes an admin by the link of one who has been disabled" {
  play(() => {
    (admin, eve, _) = open_office()
    code = invite(eve, "Zed", :admin)
    _ = admin.send(Server.people.set_disabled(id_of(admin, "eve"), true))
    expect not accept(code)
  })
}

test "nobody becomes an admin by the link of one who has been demoted" {
  play(() => {
    (admin, eve, _) = open_office()
    code = invite(eve, "Zed", :admin)
    _ = admin.send(Server.people.set_role(id_of(admin, "eve"), each(Role.manager, Role.leader)))
    expect not accept(code)
  })
}
