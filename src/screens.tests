// What has to be true of every screen.
import test_tabs { css }
import server/scenarios { TestClient }
import ./main { play }
import ./test_calls { camp_named, close_camp, wait_until_march }
import ./test_outfit { open_outfit, reserve }
import ./test_scouts { open_sample }

with scenarios, test_tabs

// Fills the book with something for each screen to show, and returns their addresses.
fn addresses(manager: TestClient) -> List<Text> {
  trip = reserve(manager, "W".repeat(60), 3, ["Birch", "Elm"])
  close_camp(manager, "Elm", 4, 5)
  [
    "/",
    "/plan?nights=2",
    "/plan?trip={trip}",
    "/trips",
    "/trips/{trip}",
    "/camps",
    "/camps/{camp_named(manager, "Elm").id}",
    "/river",
    "/people",
    "/account",
  ]
}

test "every screen fits a phone, even with the longest name" {
  set_time_limit(5m)
  play(() => {
    manager = open_outfit()
    tab = manager.open_tab("/")
    tab.resize(360, 740)
    for address in addresses(manager) {
      tab.visit(address)
      expect tab.count(css("header nav")) == 1 and not tab.overflows_horizontally(css("html"))
    }
  })
}

test "clicking and typing at random never breaks a screen" {
  set_time_limit(5m)
  play(() => {
    manager = open_outfit()
    manager.open_tab(addresses(manager)[each(0, 1, 4, 6)]).run_random_steps(40)
  })
}

test "an address for a trip or a camp that isn't there says so" {
  play(() => {
    tab = open_outfit().open_tab("/trips/nothing")
    expect tab.is_visible("There's no such trip in the book.")
    tab.visit("/camps/nothing")
    expect tab.is_visible("That camp isn't on the list any more.")
  })
}

test "the screen for rerouting fits a phone, and stands clicking and typing at random" {
  set_time_limit(5m)
  play(() => {
    outfit = open_sample()
    wait_until_march(outfit.mo, 4)
    tab = outfit.mo.open_tab("/trips/{outfit.scouts}/reroute")
    tab.resize(360, 740)
    expect not tab.overflows_horizontally(css("html"))
    tab.run_random_steps(40)
  })
}
