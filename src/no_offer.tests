// What the screens say when there's no offer.
import test_tabs { BrowserTab, css }
import server/scenarios { wait }
import ./camps
import ./main { play }
import ./test_calls { camp_named, close_camp }
import ./test_scouts { open_change, open_reroute, open_sample }
import ./test_screens { camps_shown }

with scenarios, test_tabs

fn keep_scouts_camps(nights: Int, miles: Int) -> BrowserTab {
  tab = open_change(open_sample())
  tab.click("Keep the same camps")
  tab.type("Nights", "{nights}")
  tab.type("Longest day, in miles", "{miles}")
  tab
}

fn reason(tab: BrowserTab) -> List<Text> { tab.texts(css(".no-offer :is(h2, p, button)")) }

test "a night with no free camp is named, with advice that suits the screen" {
  play(() => {
    outfit = open_sample()
    big_enough = outfit.mo.send(Server.camps.list()).filter(it => it.camp.capacity >= 16)
    expect big_enough.size == 14
    for listed in big_enough { close_camp(outfit.mo, listed.camp.name, 5, 5) }
    heading = "No camp for 16 people is free on Fri, Mar 5"
    tab = open_change(outfit)
    expect reason(tab) == [heading, "Try another date, or a smaller group."]
    tab.close()
    expect reason(open_reroute(outfit, day: 3)) == [heading, "Try taking out before that night."]
  })
}

test "a reroute of too many nights isn't told to try another date" {
  play(() => {
    tab = open_reroute(open_sample(), day: 3)
    tab.type("Nights still to come", "12")
    expect reason(tab) == [
      "There aren't enough free camps for 12 nights",
      "Each night's camp has to be downstream of the last. Try fewer nights.",
    ]
  })
}

test "picks that leave no chain are blamed, with the limit that would do without them" {
  play(() => {
    tab = keep_scouts_camps(nights: 7, miles: 22)
    expect reason(tab) == [
      "Your picks are in the way",
      "Without them, a limit of 13.1 miles would do.",
      "Clear my picks",
      "With them, there's no chain for 7 nights.",
    ]

    tab.click("Clear my picks")
    expect camps_shown(tab).size == 7 and tab.texts(css(".longest .miles")) == ["13.1 mi"]
  })
}

test "picks that make a day longer are blamed, and each figure says if it's with them" {
  play(() => {
    (nights, limit, picked, unpicked) = each((5, 18, "19.4", "16.3"), (3, 22, "29.4", "24.0"))
    tab = keep_scouts_camps(nights, limit)
    expect reason(tab) == [
      "Your picks are in the way",
      "Without them, a limit of {unpicked} miles would do.",
      "Clear my picks",
      "With them, it takes a limit of {picked} miles.",
      "Allow {picked} miles",
    ]
    expect tab.is_visible("Your longest day with your picks, if you launch on…")
    expect tab.texts(css(".week strong")) == List.filled(7, "{picked} mi")

    tab.click("Clear my picks")
    expect not tab.screen().contains("your picks")
    expect tab.texts(css(".week strong")) == List.filled(7, "{unpicked} mi")
  })
}

test "picks aren't blamed if clearing them wouldn't help" {
  play(() => {
    tab = keep_scouts_camps(nights: 15, miles: 22)
    expect reason(tab) == [
      "There aren't enough free camps for 15 nights",
      "Each night's camp has to be downstream of the last. Try another date, or fewer nights.",
    ]

    tab.type("Nights", "4")
    tab.type("Longest day, in miles", "18")
    expect reason(tab) == [
      "No chain keeps every day within 18.0 miles",
      "The gentlest free chain has a day of 19.4 miles, with or without your picks. Allow that, or try another date or more nights.",
      "Allow 19.4 miles",
    ]
  })
}

test "a reroute's pick is blamed too, and the limit counts the days already floated" {
  play(() => {
    outfit = open_sample()
    tab = open_reroute(outfit, day: 3)
    tab.type("Pick a camp for night 4", camp_named(outfit.mo, "Miner's Cabin").id)
    tab.type("Nights still to come", "6")
    expect reason(tab) == [
      "Your picks are in the way",
      "Without them, a limit of 16.4 miles would do for the whole trip.",
      "Clear my picks",
      "With them, there's no chain for 6 nights.",
    ]

    tab.click("Clear my picks")
    expect camps_shown(tab)[1..] == [
      "Sulphur Springs",
      "Otter Bar",
      "Last Chance",
      "Survivor's Beach",
      "Cottonwood",
      "Heron Island",
    ]
  })
}

test "a reroute's pick isn't blamed for a low limit, and is named if it can't be had" {
  play(() => {
    outfit = open_sample()
    tab = open_reroute(outfit, day: 3)
    tab.type("Pick a camp for night 4", camp_named(outfit.mo, "Miner's Cabin").id)
    tab.type("Longest day, in miles", "18")
    expect reason(tab) == [
      "No chain keeps every day within 18.0 miles",
      "The least limit for the whole trip is 19.4 miles, with or without your picks, counting the days already floated.",
      "Allow 19.4 miles",
    ]

    tab.type("Longest day, in miles", each("18", "22"))
    close_camp(outfit.mo, "Miner's Cabin", 5, 5)
    wait(20s)
    expect reason(tab) == [
      "The camp that you picked for Fri, Mar 5 can't be had",
      "It's taken, closed or too small, or the trip has stayed there. Clear your picks.",
    ]
  })
}
