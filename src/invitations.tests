// An invitation ends when its sender loses the right to send it.
import calls { Edit }
import test_tabs { BrowserTab, css }
import server/scenarios { TestClient, anonymous, checkpoint, kill, start, wait }
import ./account { mailed_code, signed_in }
import ./main { play, play_on_disk }
import ./people { id_of }
import ./reset
import ./roles { Role }

with scenarios

pub fn address(name: Str) -> Text { "{name.lower_ascii()}@example.com" }

// Returns the code in the link that's mailed to them.
pub fn invite(sender: TestClient, name: Str, role: Role) -> Text {
  since = checkpoint()
  sender.send(Server.people.invite(name, address(name), role))
  mailed_code(name, since)
}

// Chooses a password by a mailed link, and returns whether the link worked.
pub fn accept(code: Str) -> Bool {
  anonymous().send(Server.reset.set_password(code, "a-password")) catch refusal {
    expect refusal.message == "This link has been used or has expired."
    return false
  }

  true
}

// Returns the first admin, a second who is called Eve, and a manager who is called Mo.
pub fn open_office() -> (TestClient, TestClient, TestClient) {
  admin = signed_in("admin")
  expect accept(invite(admin, "Eve", :admin)) and accept(invite(admin, "Mo", :manager))
  (admin, signed_in("eve"), signed_in("mo"))
}

test "nobody becomes an admin by the link of one who has been disabled" {
  play(() => {
    (admin, eve, _) = open_office()
    code = invite(eve, "Zed", :admin)
    _ = admin.send(Server.people.set_disabled(id_of(admin, "eve"), true))
    expect not accept(code)
  })
}

test "nobody becomes an admin by the link of one who has been demoted" {
  play(() => {
    (admin, eve, _) = open_office()
    code = invite(eve, "Zed", :admin)
    _ = admin.send(Server.people.set_role(id_of(admin, "eve"), each(Role.manager, Role.leader)))
    expect not accept(code)
  })
}

// What People says under this person's name, or none if they aren't listed.
fn standing(tab: BrowserTab, name: Str) -> Text? {
  rows = tab.texts(css(".list > li > div"))
  tab.texts(css(".list small")).get(try rows.find_where(row => row.contains("({address(name)})")))
}

test "whoever sets an invitation's role becomes its sender" with test_tabs {
  play(() => {
    (admin, eve, mo) = open_office()
    code = invite(mo, "Di", :leader)
    tab = admin.open_tab("/people")
    expect standing(tab, "Di") == "leader, invited by Mo"
    eve.open_tab("/people").click("Make di@example.com admin")
    tab.click("Disable mo@example.com")
    expect standing(tab, "Di") == "admin, invited by Eve"
    tab.click("Disable eve@example.com")
    expect standing(tab, "Di") is none and not accept(code)
  })
}

test "a sender is shown by their current name, but known by their account" with test_tabs {
  play(() => {
    (admin, eve, _) = open_office()
    zeds = invite(eve, "Zed", :leader)
    _ = eve.send(Server.account.rename(Edit.of("Eve", "Admin")))
    cys = invite(admin, "Cy", :leader)
    tab = admin.open_tab("/people")
    expect standing(tab, each("Zed", "Cy")) == "leader, invited by Admin"

    kill()
    start([])
    tab.click("Disable eve@example.com")
    expect standing(tab, "Zed") is none and not accept(zeds)
    expect accept(cys)
  })
}

// A scene saved this before the book kept senders. It has the people of `open_office`, and Eve has
// invited Zed as an admin.
const old_book = embed "old_book/"
const zeds_old_code = "3606abeec6e20be949ff754fbf13190n"

fn play_on_an_old_book(scene: fn()) {
  paths: List<Text> = old_book.map(((name, _)) => "data/{name}")
  var files = List<(Str, [u8])>()
  for at, path in paths { files.push((path, old_book[at].1)) }
  play_on_disk(files, () => {
    wait(48h)  // Every scene uses the same idempotency keys, so the saved ones have to expire.
    scene()
  })
}

test "an invitation with no known sender stays until it's deleted" with test_tabs {
  play_on_an_old_book(() => {
    tab = signed_in("admin").open_tab("/people")
    expect standing(tab, "Zed") == "admin, invited"
    tab.click("Make eve@example.com leader")
    tab.click("Disable eve@example.com")
    expect standing(tab, "Zed") == "admin, invited"
    tab.click("Delete zed@example.com")
    expect standing(tab, "Zed") is none and not accept(zeds_old_code)
  })
}

test "an invitation with no known sender can be accepted" {
  play_on_an_old_book(() => {
    expect accept(zeds_old_code) and signed_in("zed").send(Server.account.is_admin())
  })
}

test "an invitation with no known sender gets one when it's sent again, or its role is set"
    with test_tabs {
  play_on_an_old_book(() => {
    (admin, eve) = (signed_in("admin"), signed_in("eve"))
    if each(true, false) {
      _ = invite(eve, "Zed", :manager)
    } else {
      _ = eve.send(Server.people.set_role(id_of(eve, "zed"), :manager))
    }

    tab = admin.open_tab("/people")
    expect standing(tab, "Zed") == "manager, invited by Eve"
    tab.click("Disable eve@example.com")
    expect standing(tab, "Zed") is none
  })
}
