// An invitation ends when its sender loses the right to send it.
import calls { Edit }
import tasks
import test_tabs { BrowserTab, css }
import server/scenarios { kill, start, wait }
import ./account
import ./main { play }
import ./people
import ./roles { Role }
import ./test_books { play_on_book_before_senders, zeds_old_code }
import ./test_outfit { open_outfit, reserve }
import ./test_people { accept, address, id_of, invite, open_office, signed_in }
import ./trips

with scenarios

test "nobody becomes an admin by the link of one who has been disabled" {
  play(() => {
    (admin, eve, _) = open_office()
    code = invite(eve, "Zed", :admin)
    _ = admin.send(Server.people.set_disabled(id_of(admin, "eve"), true))
    expect not accept(code)
  })
}

test "nobody becomes an admin by the link of one who has been demoted" {
  play(() => {
    (admin, eve, _) = open_office()
    code = invite(eve, "Zed", :admin)
    _ = admin.send(Server.people.set_role(id_of(admin, "eve"), each(Role.manager, Role.leader)))
    expect not accept(code)
  })
}

// What People says under this person's name, or none if they aren't listed.
fn standing(tab: BrowserTab, name: Str) -> Text? {
  rows = tab.texts(css(".list > li > div"))
  tab.texts(css(".list small")).get(try rows.find_where(row => row.contains("({address(name)})")))
}

fn named_as_ended(tab: BrowserTab) -> List<Text> { tab.texts(css("#ended-invitations li")) }

fn says_nothing(tab: BrowserTab) -> Bool { tab.count(css("#ended-invitations")) == 0 }

test "disabling a sender ends an invitation for good, and frees its address" with test_tabs {
  play(() => {
    (admin, eve, _) = open_office()
    code = invite(eve, "Zed", :admin)
    tab = admin.open_tab("/people")
    expect standing(tab, "Zed") == "admin, invited by Eve"
    tab.click("Disable eve@example.com")
    expect named_as_ended(tab) == ["Zed (zed@example.com), admin"]
    expect standing(tab, "Zed") is none and not accept(code)
    tab.click("Enable eve@example.com")
    expect standing(tab, "Zed") is none and not accept(code)

    new_code = invite(admin, "Zed", :leader)
    expect not accept(code) and accept(new_code)
    expect not signed_in("zed").send(Server.account.is_staff())
  })
}

test "a lower role ends just the invitations that it couldn't send" with test_tabs {
  play(() => {
    (admin, eve, _) = open_office()
    (als, beas) = (invite(eve, "Al", :admin), invite(eve, "Bea", :manager))
    cys = invite(eve, "Cy", :leader)
    tab = admin.open_tab("/people")
    tab.click("Make eve@example.com manager")
    al_and_bea: List<Text> = ["Al (al@example.com), admin", "Bea (bea@example.com), manager"]
    expect named_as_ended(tab) == al_and_bea and not accept(als) and not accept(beas)
    expect standing(tab, "Cy") == "leader, invited by Eve"
    tab.click("Make eve@example.com leader")
    expect named_as_ended(tab) == al_and_bea + ["Cy (cy@example.com), leader"]
    expect standing(tab, "Cy") is none and not accept(cys)
  })
}

test "nothing ends that has been accepted, or that someone else has sent again" with test_tabs {
  play(() => {
    (_, (admin, _, mo)) = (open_outfit(), open_office())
    (cys, _) = (invite(mo, "Cy", :leader), invite(mo, "Di", :leader))
    expect accept(cys)
    _ = reserve(signed_in("cy"), "Scouts", 10, ["Cedar"])
    dis = invite(admin, "Di", :leader)
    tab = admin.open_tab("/people")
    expect standing(tab, "Di") == "leader, invited by Admin"
    tab.click("Disable mo@example.com")
    expect says_nothing(tab) and standing(tab, "Cy") == "leader"
    expect signed_in("cy").send(Server.trips.list(false)).map(it => it.is_mine) == [true]
    expect accept(dis)
  })
}

test "whoever sets an invitation's role becomes its sender" with test_tabs {
  play(() => {
    (admin, eve, mo) = open_office()
    code = invite(mo, "Di", :leader)
    tab = admin.open_tab("/people")
    expect standing(tab, "Di") == "leader, invited by Mo"
    eve.open_tab("/people").click("Make di@example.com admin")
    tab.click("Disable mo@example.com")
    expect standing(tab, "Di") == "admin, invited by Eve" and says_nothing(tab)
    tab.click("Disable eve@example.com")
    expect named_as_ended(tab) == ["Di (di@example.com), admin"]
    expect standing(tab, "Di") is none and not accept(code)
  })
}

test "a sender is shown by their current name, but known by their account" with test_tabs {
  play(() => {
    (admin, eve, _) = open_office()
    zeds = invite(eve, "Zed", :leader)
    _ = eve.send(Server.account.rename(Edit.of("Eve", "Admin")))
    cys = invite(admin, "Cy", :leader)
    tab = admin.open_tab("/people")
    expect standing(tab, each("Zed", "Cy")) == "leader, invited by Admin"

    kill()
    start([])
    tab.click("Disable eve@example.com")
    expect standing(tab, "Zed") is none and not accept(zeds)
    expect accept(cys)
  })
}

test "a change that's refused ends nothing" {
  play(() => {
    (_, eve, mo) = open_office()
    code = invite(eve, "Zed", :admin)
    expect mo.send(Server.people.set_disabled(id_of(mo, "eve"), true)) fails e
      and e.kind is :forbidden
    expect accept(code)
  })
}

test "an invitation ends even if its link has expired, or the invitee is disabled" {
  play(() => {
    (admin, _, mo) = open_office()
    _ = (invite(mo, "Cy", :leader), invite(mo, "Di", :leader))
    _ = admin.send(Server.people.set_disabled(id_of(admin, "di"), true))
    wait(8 * 24h)
    ended = admin.send(Server.people.set_disabled(id_of(admin, "mo"), true))
    expect ended.map(it => it.name) == ["Cy", "Di"]
  })
}

test "what has ended is shown until it's dismissed or the page is left" with test_tabs {
  play(() => {
    (admin, eve, mo) = open_office()
    _ = invite(mo, "Cy", :leader)
    (tab, eves_tab) = (admin.open_tab("/people"), eve.open_tab("/people"))
    tab.set_network(:lost_reply(1))
    tab.click("Disable mo@example.com")
    wait(1m)
    tab.click("Enable mo@example.com")
    _ = invite(admin, "Cy", :leader)
    wait(5s)  // The page hears of that, and draws its list again.
    expect named_as_ended(tab) == ["Cy (cy@example.com), leader"] and says_nothing(eves_tab)
    if each(true, false) {
      tab.click("Dismiss")
    } else {
      tab.click("Trips")
      expect says_nothing(tab)
      tab.back()
    }

    expect says_nothing(tab) and standing(tab, "Cy") == "leader, invited by Admin"
  })
}

test "what has ended comes into view on a phone, however long the list is" with test_tabs {
  set_time_limit(2m)
  play(() => {
    (admin, eve, _) = open_office()
    for number in 0..12 { _ = invite(admin, "Guide{number}", :leader) }
    eve.send(Server.people.invite("W".repeat(100), "zed@example.com", :admin))
    tab = admin.open_tab("/people")
    tab.resize(360, 740)
    tab.click(each("Disable eve@example.com", "Make eve@example.com manager"))
    wait(2s)
    box = tab.bounding_box(css("#ended-invitations"))
    expect box.y >= 0 and box.y + box.height <= tab.bounding_box(css("header nav")).y
    expect not tab.overflows_horizontally(css("html"))
  })
}

test "someone who accepts just as their sender is disabled is either let in or named as ended" {
  play(() => {
    (admin, eve, _) = open_office()
    code = invite(eve, "Zed", :admin)
    disabling = Server.people.set_disabled(id_of(admin, "eve"), true)

    // Hashing his password takes a while, so some of these come in the middle of that.
    delay = Duration.from_ms(each(0, 1, 2, 4, 8, 50))
    (is_in, ended) = simulate(only: [], () => {
      tasks.all(
        () => accept(code),
        () => {
          wait(delay)
          admin.send(disabling)
        },
      )
    })

    expect is_in == admin.send(Server.people.list()).any(it => it.name == "Zed")
    if is_in {
      expect ended.is_empty() and signed_in("zed").send(Server.account.is_admin())
    } else {
      expect ended.map(it => it.name) == ["Zed"]
    }
  })
}

test "an invitation that's sent just as its sender loses the right is refused or ended" {
  play(() => {
    (admin, eve, mo) = open_office()
    _ = invite(mo, "Di", :leader)
    (eve_id, di_id) = (id_of(admin, "eve"), id_of(admin, "di"))
    taking_away = if each(true, false) {
      Server.people.set_disabled(eve_id, true)
    } else {
      Server.people.set_role(eve_id, :manager)
    }

    (sent, raised, ended) = simulate(only: [], () => {
      tasks.all(
        () => eve.post_call(Server.people.invite("Zed", address("Zed"), :admin)).status(),
        () => eve.post_call(Server.people.set_role(di_id, :admin)).status(),
        () => admin.send(taking_away),
      )
    })

    expect [sent, raised].all(status => status is 200 | 401 | 403)
    expect ended.any(it => it.name == "Zed") == (sent == 200)
    expect ended.any(it => it.name == "Di") == (raised == 200)
    expect admin.send(Server.people.list()).all(it => not it.is_invited or it.invited_by == "Mo")
  })
}

test "a sender and their invitations go in one save, even if the server crashes" {
  play(() => {
    (admin, eve, _) = open_office()
    _ = (invite(eve, "Zed", :admin), invite(eve, "Cy", :leader))
    disabling = Server.people.set_disabled(id_of(admin, "eve"), true)
    same_call = admin.with_header("idempotency-key", "first")
    _ = simulate(() => same_call.post_call(disabling))
    listed = admin.send(Server.people.list())
    expect (listed.count(it => it.is_disabled), listed.count(it => it.is_invited)) is (0, 2)
      | (1, 0)
    expect same_call.send(disabling).map(it => it.name) == ["Zed", "Cy"]
  })
}

test "an invitation with no known sender stays until it's deleted" with test_tabs {
  play_on_book_before_senders(() => {
    tab = signed_in("admin").open_tab("/people")
    expect standing(tab, "Zed") == "admin, invited"
    tab.click("Make eve@example.com leader")
    tab.click("Disable eve@example.com")
    expect standing(tab, "Zed") == "admin, invited"
    tab.click("Delete zed@example.com")
    expect standing(tab, "Zed") is none and not accept(zeds_old_code)
  })
}

test "an invitation with no known sender can be accepted" {
  play_on_book_before_senders(() => {
    expect accept(zeds_old_code) and signed_in("zed").send(Server.account.is_admin())
  })
}

test "an invitation with no known sender gets one when it's sent again, or its role is set"
    with test_tabs {
  play_on_book_before_senders(() => {
    (admin, eve) = (signed_in("admin"), signed_in("eve"))
    if each(true, false) {
      _ = invite(eve, "Zed", :manager)
    } else {
      _ = eve.send(Server.people.set_role(id_of(eve, "zed"), :manager))
    }

    tab = admin.open_tab("/people")
    expect standing(tab, "Zed") == "manager, invited by Eve"
    tab.click("Disable eve@example.com")
    expect standing(tab, "Zed") is none
  })
}
