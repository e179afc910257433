// Every screen has to fit a phone, and its lines have to be read whole there.
import calls { Edit }
import test_tabs { BrowserTab, css }
import server/scenarios { TestClient }
import ./account
import ./closures
import ./main { play }
import ./people
import ./test_calls { camp_named, edit_camp, march }
import ./test_outfit { open_outfit }
import ./test_people { signed_in }
import ./test_scouts { open_sample }
import ./test_screens { fill_every_screen, screen_addresses }
import ./trips

with scenarios, test_tabs

fn shows_whole(tab: BrowserTab, line: Str) -> Bool {
  target = css(".list small", text: line)
  tab.is_visible(target)
    and not tab.overflows_horizontally(target)
    and not tab.overflows_horizontally(css("html"))
}

test "a phone shows a closed camp's night and reason, and Change can be pressed" {
  set_time_limit(2m)
  play(() => {
    mo = open_sample().mo
    reason = "High water over the landing"
    mo.send(
      Server.closures.close(camp_named(mo, "Survivor's Beach").id, march(4), march(5), reason)
    )
    tab = mo.open_tab("/")
    tab.resize(each(360, 390), 740)
    expect shows_whole(tab, "Survivor's Beach is closed on Thu, Mar 4, 2027: {reason}")
    tab.click("Change Scouts")
    expect tab.texts(css("h1")) == ["Change Scouts"] and tab.is_visible("Allow 22.9 miles")
  })
}

test "a phone shows the whole name of an invitation's sender" {
  set_time_limit(2m)
  play(() => {
    mo = open_sample().mo
    _ = mo.send(Server.account.rename(Edit.of("mo", "Maureen Okafor-Lindqvist")))
    mo.send(Server.people.invite("Cy", "cy@example.com", :leader))
    tab = signed_in("admin").open_tab("/people")
    tab.resize(each(360, 390), 740)
    expect shows_whole(tab, "leader, invited by Maureen Okafor-Lindqvist")
  })
}

// The chart shortens its camps' names, which are whole under Camps.
const lines = "main :is(h1, h2, p, li, dt, dd, small, strong, label):not(.chart *)"

// Opens each screen at a phone's width, then widens it and narrows it again. Returns where a line
// was cut off, or the screen ran off the side.
fn cut_off_screens(viewer: TestClient, addresses: [Text]) -> List<Text> {
  tab = viewer.open_tab("/")
  tab.resize(360, 740)
  var cut_off = List<Text>()
  for address in addresses {
    tab.visit(address)
    expect tab.count(css("header nav")) == 1
    for width in [360, 1280, 700, 390, 360] {
      tab.resize(width, 740)
      if tab.overflows_horizontally(css(lines)) or tab.overflows_horizontally(css("html")) {
        cut_off.push("{address} at {width}")
      }
    }
  }

  cut_off
}

test "every screen fits a phone, even with the longest name" {
  set_time_limit(5m)
  play(() => {
    manager = open_outfit()
    expect cut_off_screens(manager, fill_every_screen(manager)) == []
  })
}

test "no screen cuts off a line, however long the names and the reason are" {
  set_time_limit(5m)
  play(() => {
    outfit = open_sample()
    (mo, scouts) = (outfit.mo, outfit.scouts)
    word = each("WWWWW", "Wide ")  // A name may have nowhere to break.
    camp_id = camp_named(mo, "Survivor's Beach").id
    edit_camp(mo, "Survivor's Beach", camp => camp.name = word.repeat(12))
    mo.send(Server.closures.close(camp_id, march(4), march(5), word.repeat(40)))
    _ = mo.send(Server.trips.rename(scouts, Edit.of("Scouts", word.repeat(12))))
    for (person, name) in [(copy mo, "mo"), (copy outfit.ann, "ann")] {
      _ = person.send(Server.account.rename(Edit.of(name, word.repeat(20))))
    }

    mo.send(Server.people.invite(word.repeat(20), "cy@example.com", :leader))
    expect cut_off_screens(signed_in("admin"), screen_addresses(scouts, camp_id)) == []
  })
}
