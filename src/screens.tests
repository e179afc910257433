// What has to be true of every screen.
import test_tabs { css }
import server/scenarios
import ./main { play }
import ./test_calls { wait_until_march }
import ./test_outfit { open_outfit }
import ./test_scouts { open_sample }
import ./test_screens { fill_every_screen }

with scenarios, test_tabs

test "clicking and typing at random never breaks a screen" {
  set_time_limit(5m)
  play(() => {
    manager = open_outfit()
    manager.open_tab(fill_every_screen(manager)[each(0, 1, 4, 6)]).run_random_steps(40)
  })
}

test "an address for a trip or a camp that isn't there says so" {
  play(() => {
    tab = open_outfit().open_tab("/trips/nothing")
    expect tab.is_visible("There's no such trip in the book.")
    tab.visit("/camps/nothing")
    expect tab.is_visible("That camp isn't on the list any more.")
  })
}

test "the screen for rerouting fits a phone, and stands clicking and typing at random" {
  set_time_limit(5m)
  play(() => {
    outfit = open_sample()
    wait_until_march(outfit.mo, 4)
    tab = outfit.mo.open_tab("/trips/{outfit.scouts}/reroute")
    tab.resize(360, 740)
    expect not tab.overflows_horizontally(css("html"))
    tab.run_random_steps(40)
  })
}
