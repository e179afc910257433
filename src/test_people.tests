// How scenes get their people. Each has an address at example.com, and the same password.
import server/scenarios {
  Checkpoint, TestClient, anonymous, as_user, becomes_true, checkpoint, last_as_reply,
}
import ./account
import ./people
import ./reset
import ./roles { Role }

pub fn address(name: Str) -> Text { "{name.lower_ascii()}@example.com" }

// The settings in `play` add an admin, who is `signed_in("admin")`.
pub fn signed_in(name: Str) -> TestClient {
  signing_in = Server.account.sign_in(address(name), "a-password")
  as_user(name).with_login(anonymous().post_call(signing_in))
}

// Returns someone whom the admin has invited, and who has accepted and signed in.
pub fn invited(name: Str, role: Role = :leader) -> TestClient {
  expect accept(invite(signed_in("admin"), name, role))
  signed_in(name)
}

// Returns the code in the link that's mailed to them.
pub fn invite(sender: TestClient, name: Str, role: Role) -> Text {
  since = checkpoint()
  sender.send(Server.people.invite(name, address(name), role))
  mailed_code(name, since)
}

// Chooses a password by a mailed link, and returns whether the link worked.
pub fn accept(code: Str) -> Bool {
  anonymous().send(Server.reset.set_password(code, "a-password")) catch refusal {
    expect refusal.message == "This link has been used or has expired."
    return false
  }

  true
}

// Returns the code in the newest mail to them, which starts with a link that ends in it.
pub fn mailed_code(name: Str, since: Checkpoint) -> Text {
  to_them: Text = "MAIL {address(name)}"
  expect becomes_true(20s, () => not since.outgoing_calls(to_them).is_empty())
  line = copy last_as_reply(since.outgoing_calls(to_them)).body.lines()[0]
  Text(line.cut('#').1 else never)
}

pub fn id_of(staff: TestClient, name: Str) -> Text {
  everyone = staff.send(Server.people.list())
  copy (everyone.first_where(it => it.email == address(name)) else panic("not listed")).id
}

// Returns the first admin, a second who is called Eve, and a manager who is called Mo.
pub fn open_office() -> (TestClient, TestClient, TestClient) {
  admin = signed_in("admin")
  expect accept(invite(admin, "Eve", :admin)) and accept(invite(admin, "Mo", :manager))
  (admin, signed_in("eve"), signed_in("mo"))
}
