// What a press saves, for a new trip and for a change. The proofs begin at the request that the
// server is sent, so only these tie that to what the leader entered and read.
import test_tabs { BrowserTab, css }
import time { Date }
import server/scenarios { TestClient, wait }
import ../share/booking { Booking }
import ./camps
import ./closures
import ./main { play }
import ./test_calls { camp_named, close_camp }
import ./test_outfit { open_outfit, reserve }
import ./test_screens { camps_shown }
import ./trips

with scenarios, test_tabs

const two_nights = "/plan?launch=2027-03-10&people=8&nights=2&miles=20"
const save_button = "form button.primary"

// Opens the planner at this address, ready to save a trip that's called "Mine".
fn open_planner(leader: TestClient, address: Str, is_change: Bool) -> BrowserTab {
  if is_change {
    id = reserve(leader, "Mine", 28, ["Dogwood"])
    changing = leader.open_tab("/trips/{id}")
    link = changing.attribute("Change", "href") else never
    changing.visit("{address}&trip={id}&was={link.cut_text("&was=").1 else never}")
    return changing
  }

  tab = leader.open_tab(address)
  tab.type("Trip name", "Mine")
  tab
}

fn my_booking(leader: TestClient) -> Booking? {
  leader.send(Server.trips.list(false)).first_where(trip => trip.name == "Mine")?.booking
}

const field_labels: List<Text> = [
  "Launch date",
  "People, with guides",
  "Nights",
  "Longest day, in miles",
]

// Each has a field's label, what's typed in it, and whether that makes a request.
const entries: List<(Text, Text, Bool)> = [
  ("Launch date", "2027-03-20", true),
  ("Launch date", "3027-03-10", false),
  ("Launch date", "", false),
  ("People, with guides", "14", true),
  ("People, with guides", "250", false),
  ("People, with guides", "", false),
  ("Nights", "3", true),
  ("Nights", "2.5", false),
  ("Nights", "", false),
  ("Longest day, in miles", "15.5", true),
  ("Longest day, in miles", "12.25", false),
  ("Longest day, in miles", "12 mi", false),
  ("Longest day, in miles", "", false),
]

test "a press saves just what the fields say, or else nothing" {
  set_time_limit(3m)
  play(() => {
    leader = open_outfit()
    tab = open_planner(leader, two_nights, is_change: each(false, true))
    (label, text, is_valid) = entries[each(0..entries.size)]
    is_answer_late = is_valid and each(false, true)
    before = my_booking(leader)

    if is_answer_late { tab.set_network(:lost_request(3), only: "/planner/plan") }
    tab.type(label, text)
    entered = field_labels.map(it => tab.value(it))
    tab.click(css(save_button))
    wait(30s)
    if not is_valid or is_answer_late { expect my_booking(leader) == before }
    if not is_valid { return }

    if is_answer_late { tab.click(css(save_button)) }
    saved = my_booking(leader)?.request else panic("a good request is saved")
    expect ["{saved.launch}", "{saved.people}", "{saved.nights}", "{saved.daily_limit}"] == entered
  })
}

test "a press doesn't save the old offer while the answer for a pick or a nearby date is late" {
  play(() => {
    leader = open_outfit()
    tab = open_planner(leader, two_nights, is_change: each(false, true))
    (is_pick, before) = (each(false, true), my_booking(leader))
    tab.set_network(:lost_request(3), only: "/planner/plan")
    if is_pick {
      tab.type("Pick a camp for night 2", camp_named(leader, "Fir").id)
    } else {
      tab.click(css(".week small", text: "Thu, Mar 11"))
    }

    tab.click(css(save_button))
    wait(30s)
    expect my_booking(leader) == before

    tab.click(css(save_button))
    saved = my_booking(leader) else panic("the new offer is saved")
    expect (saved.request.launch.day, Text(saved.route.stops[1].name))
      == if is_pick { (10, "Fir") } else { (11, "Elm") }
  })
}

test "Enter in one of the request's fields saves nothing" {
  play(() => {
    leader = open_outfit()
    tab = open_planner(leader, two_nights, is_change: each(false, true))
    before = my_booking(leader)
    for label in field_labels { tab.press_in(label, "enter") }
    expect my_booking(leader) == before
  })
}

fn offer_shown(tab: BrowserTab) -> (Text, List<Text>) {
  (tab.value("Launch date"), camps_shown(tab))
}

// Closes the camp that's on the screen for this night, counting from 0.
fn lose_camp(manager: TestClient, tab: BrowserTab, night: Int) {
  day = (Date.parse(tab.value("Launch date")) else never).day + night
  close_camp(manager, camps_shown(tab)[night], day, day)
}

// For a while there's no offer at all, and the one that comes back has another camp.
fn flood_the_river(manager: TestClient, tab: BrowserTab) {
  launch = Date.parse(tab.value("Launch date")) else never
  lose_camp(manager, tab, night: 1)
  for listed in manager.send(Server.camps.list()) {
    manager.send(Server.closures.close(listed.id, launch, launch, "Flood"))
  }

  wait(20s)
  expect tab.count(css(save_button)) == 0
  tab.set_network(:offline)  // so that it doesn't see the camps open one by one
  for closure in manager.send(Server.closures.ahead()).filter(it => it.reason == "Flood") {
    manager.send(Server.closures.reopen(closure.camp_id, closure.id))
  }

  tab.set_network(:ok)
}

type Happening = nothing | camp_lost | flood | midnight | press_beaten

// A leader has read the offer that they asked for, and the one that a refusal told them to look at.
test "whatever happens meanwhile, a press saves the offer just if the leader has read it" {
  set_time_limit(5m)
  play(() => {
    manager = open_outfit()
    tab = open_planner(manager, "/plan?people=8&nights=2&miles=30", is_change: each(false, true))
    before = my_booking(manager)
    var read = offer_shown(tab)
    for _ in 0..2 {
      match Happening.all[each(0..Happening.all.size)] {
        :nothing => {}
        :camp_lost => lose_camp(manager, tab, night: 1)
        :flood => flood_the_river(manager, tab)
        :midnight => wait(24h)
        :press_beaten => {
          if offer_shown(tab) != read { tab.click(css(save_button)) }
          tab.set_network(:late_request(2s))
          tab.click(css(save_button))
          lose_camp(manager, tab, night: 0)
          wait(10s)
          read = offer_shown(tab)
        }
      }

      wait(20s)
    }

    shown = offer_shown(tab)
    if shown != read { tab.click(css(save_button)) }
    expect my_booking(manager) == before

    tab.click(css(save_button))
    Booking { request, route } =
      my_booking(manager) else panic("an offer that's been read is saved")
    expect ("{request.launch}", route.stops.map(stop => Text(stop.name))) == shown
  })
}
