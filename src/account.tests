import test_tabs { open_tab }
import server/scenarios { anonymous }
import ./main { play }
import ./test_outfit { open_outfit, reserve }
import ./test_people { invite, invited, signed_in }
import ./test_screens { sign_in_by_form }
import ./trips

test "signing in takes the right password, which its owner can change" with scenarios, test_tabs {
  play(() => {
    (_, tab) = (invited("ann"), open_tab("/"))
    sign_in_by_form(tab, "ann", "a-wrong-one")
    expect tab.is_visible("Those details don't match an account.")
    sign_in_by_form(tab, "ann", "a-password")
    tab.visit("/account")
    tab.type("Current password", "a-password")
    tab.type("New password", "another-password")
    tab.click("Change password")
    expect tab.is_visible("Your password has been changed.")
  })
}

test "asking to join is refused and makes no account, even with an invitation's code"
    with scenarios {
  play(() => {
    code: Text? = if each(false, true) { invite(signed_in("admin"), "bo", :leader) } else { none }
    joining = Server.account.join("bo", "bo@example.com", "a-password", code)
    expect anonymous().send(joining) fails e and e.message == "You need an invitation to join."
    expect anonymous().send(Server.account.sign_in("bo@example.com", "a-password")) fails _
  })
}

test "the first admin gives their own name, which their trips then show" with scenarios, test_tabs {
  play(() => {
    manager = open_outfit()
    id = reserve(manager, "Scouts", 10, ["Cedar"])
    tab = manager.open_tab("/account")
    tab.type("Your name", "Meg")
    tab.click("Change name")
    expect manager.send(Server.trips.one(id)).leader == "Meg"
  })
}
