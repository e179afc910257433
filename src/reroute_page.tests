// Rerouting Scouts through the page, and reading about it afterward.
import calls { Seen }
import test_tabs { BrowserTab, css }
import server/scenarios { kill, start, wait }
import ./camps
import ./closures
import ./main { play }
import ./test_books { play_on_book_before_reroutes }
import ./test_calls { camp_named, cancel, close_camp, edit_camp, march, wait_until_march }
import ./test_scouts { camps_of, open_reroute, open_sample, reserve_at, scouts_camps }
import ./test_screens { camps_shown, is_save_in_view, marks_on }
import ./trips

with scenarios, test_tabs

const nights = "Nights still to come"
const save = "Save this route"

fn records(tab: BrowserTab) -> List<Text> { tab.texts(css(".reroutes strong, .reroutes li")) }

test "a manager takes a trip round a closed camp, and everyone can read what changed" {
  set_time_limit(2m)
  play(() => {
    outfit = open_sample()
    close_camp(outfit.mo, "Miner's Cabin", 5, 6)
    tab = open_reroute(outfit, day: 4)
    expect tab.value(nights) == "2" and tab.value("Longest day, in miles") == "22.0"
    expect tab.texts(css(".miles")) == ["16.4 mi", "18.8 mi", "19.4 mi", "11.9 mi", "17.5 mi"]
    expect tab.texts(css(".place .badge")) == ["Passed", "Passed"] and is_save_in_view(tab)
    expect marks_on(tab) == ["2 Otter Bar 3", "3 Survivor's Beach 4", "4 Cottonwood 5"]
    tab.click(save)
    expect camps_shown(tab) == ["Big Pine", "Otter Bar", "Survivor's Beach", "Cottonwood"]
    expect tab.count(css(".alert.warning")) == 0
    removing = Server.camps.remove(Seen.of(camp_named(outfit.mo, "Cottonwood")))
    expect outfit.mo.send(removing) fails e and e.message.contains("can't be removed")

    kill()
    start([])
    paper = outfit.bo.open_tab("/trips")
    expect paper.is_visible("Rerouted")
    paper.click("Scouts")
    paper.set_printing(true)
    expect paper.is_visible(css(".reroutes"))
      and records(paper) == [
        "mo rerouted this trip on Thu, Mar 4, 2027",
        "Moved the night of Fri, Mar 5 from Miner's Cabin to Cottonwood",
      ]
  })
}

// Each camp that's offered, and after it whatever is said to change on that night.
fn marked_camps(tab: BrowserTab) -> List<Text> {
  tab.texts(css(".name strong, .name .night-change"))
}

test "before it's saved, an offer says which camps would change, and which nights are added" {
  set_time_limit(2m)
  play(() => {
    outfit = open_sample()
    close_camp(outfit.mo, "Otter Bar", 3, 5)
    tab = open_reroute(outfit, day: 3)
    tab.type(nights, "4")
    expect marked_camps(tab) == [
      "Big Pine",
      "Homestead", "In place of Otter Bar",
      "Last Chance", "In place of Survivor's Beach",
      "Elk Meadow", "In place of Miner's Cabin",
      "Miner's Cabin", "Added night",
      "Ferry Landing",
    ]
    expect tab.is_visible("Night 5 · Sat, Mar 6")

    tab.type(nights, "3")
    tab.type("Longest day, in miles", "23.1")
    expect marked_camps(tab) == [
      "Big Pine",
      "Homestead",
      "In place of Otter Bar",
      "Survivor's Beach",
      "Miner's Cabin",
      "Ferry Landing",
    ]
    expect camps_of(outfit.trip().booking) == scouts_camps
  })
}

test "a camp that's replaced goes by its new name, and a new name alone isn't marked" {
  set_time_limit(2m)
  play(() => {
    outfit = open_sample()
    close_camp(outfit.mo, "Miner's Cabin", 5, 6)
    edit_camp(outfit.mo, "Survivor's Beach", camp => camp.name = "Anvil Beach")
    edit_camp(outfit.mo, "Miner's Cabin", camp => camp.name = "W".repeat(60))
    tab = open_reroute(outfit, day: 4)
    expect tab.texts(css(".night-change")) == ["In place of {"W".repeat(60)}"]
    tab.resize(360, 740)
    expect not tab.overflows_horizontally(css("html"))
  })
}

test "a night is dropped and then added again, and the page lists both" {
  set_time_limit(2m)
  play(() => {
    tab = open_reroute(open_sample(), day: 5)
    tab.type(nights, "28")
    expect tab.is_visible("Enter from 0 to 27 nights. A trip has at most 30 in all.")
    tab.type(nights, "0")
    tab.click("Allow 29.4 miles")
    tab.click(save)
    tab.click("Reroute")
    tab.type(nights, "1")
    tab.click(save)
    expect records(tab) == [
      "mo rerouted this trip on Fri, Mar 5, 2027",
      "Dropped the night of Fri, Mar 5 at Miner's Cabin",
      "Moved the take-out from Sat, Mar 6 to Fri, Mar 5",
      "Changed the daily limit from 22.0 to 29.4 miles",
      "mo rerouted this trip on Fri, Mar 5, 2027",
      "Added the night of Fri, Mar 5 at Miner's Cabin",
      "Moved the take-out from Fri, Mar 5 to Sat, Mar 6",
    ]
  })
}

test "nothing is saved if nothing would change, or a field can't be read" {
  set_time_limit(2m)
  play(() => {
    outfit = open_sample()
    tab = open_reroute(outfit, day: 6)
    tab.click(save)
    expect tab.value(nights) == "0" and tab.has_text(css("#save-offer"), "Nothing would change")
    tab.type(nights, "1")
    expect camps_shown(tab)[4] == "Goodbye Bar"
      and tab.texts(css(".miles"))[4..] == ["8.1 mi", "5.0 mi"]
    tab.type("Longest day, in miles", "")
    for key in ["2", "4", ".", "2", "5"] { tab.press_in("Longest day, in miles", key) }
    expect tab.value("Longest day, in miles") == "24.25"
    tab.click(save)
    expect outfit.trip().reroutes.is_empty()
    expect outfit.ann.open_tab("/trips/{outfit.scouts}").count(css("main header a")) == 0
  })
}

test "an offer isn't saved once its camp is taken, or after midnight" {
  set_time_limit(2m)
  play(() => {
    outfit = open_sample()
    close_camp(outfit.mo, "Miner's Cabin", 5, 6)
    tab = open_reroute(outfit, day: 4)
    _ = reserve_at(outfit.bo, "Anglers", march(4), ["Homestead", "Cottonwood"], 8, 40)
    wait(20s)
    tab.click(save)
    expect camps_shown(tab)[2..] == ["Survivor's Beach", "Heron Island"]
    expect tab.texts(css(".miles"))[2..] == ["19.4 mi", "19.8 mi", "9.6 mi"]
    wait(23h)
    tab.click(save)
    expect tab.has_text(css("#save-offer"), "Mar 5 on the river")
    expect camps_of(outfit.trip().booking) == scouts_camps and outfit.trip().reroutes.is_empty()
  })
}

test "an offer that comes back after a refusal left none has to be read again" {
  set_time_limit(2m)
  play(() => {
    outfit = open_sample()
    tab = open_reroute(outfit, day: 5)
    tab.type("Longest day, in miles", "23")
    tab.type("Pick a camp for night 4", camp_named(outfit.mo, "Cottonwood").id)
    tab.set_network(:late_request(2s))
    tab.click(save)
    in_the_way = reserve_at(outfit.bo, "Anglers", march(5), ["Cottonwood"], daily_limit: 80)
    wait(10s)
    expect tab.is_visible("The camp that you picked for Fri, Mar 5 can't be had")
    cancel(outfit.bo, in_the_way)
    wait(20s)
    tab.click(save)
    expect tab.is_visible(
      "The free camps have changed since you asked. Read the new offer, and press again."
    )
    tab.click(save)
    expect camps_of(outfit.trip().booking)[3] == "Cottonwood"
  })
}

test "a manager is shown the trips that are heading for a closed camp, until they're moved" {
  set_time_limit(2m)
  play_on_book_before_reroutes(outfit => {
    mo = outfit.mo
    wait_until_march(mo, 4)
    april_30 = march(31).plus_days(30) else never
    mo.send(Server.closures.close(camp_named(mo, "Miner's Cabin").id, march(5), april_30, "Fire"))
    expect outfit.ann.open_tab("/").count(css(".closed-ahead")) == 0
    tab = mo.open_tab("/?first=2027-09-01")
    expect tab.texts(css(".closed-ahead small")) == [
      "Miner's Cabin is closed on Fri, Mar 5, 2027: Fire",
      "Miner's Cabin is closed on Tue, Apr 13, 2027: Fire",
    ]

    for (link, button) in [("Reroute Scouts", save), ("Change Anglers", "Change to these camps")] {
      tab.click(link)
      tab.click(button)
      tab.visit("/")
    }

    expect tab.count(css(".closed-ahead")) == 0
    expect mo.send(Server.trips.list(false)).map(it => it.reroutes.size) == [1, 0]
  })
}

test "a picked camp is saved once, whatever the network does" {
  set_time_limit(2m)
  play(() => {
    outfit = open_sample()
    tab = open_reroute(outfit, day: 3)
    tab.type("Longest day, in miles", "24")
    tab.type("Pick a camp for night 2", camp_named(outfit.mo, "Painted Wall").id)
    tab.set_network(each(:lost_request(1), :lost_reply(1), :repeat(5s)))
    tab.click(save)
    wait(45s)
    expect records(tab) == [
      "mo rerouted this trip on Wed, Mar 3, 2027",
      "Moved the night of Wed, Mar 3 from Otter Bar to Painted Wall",
      "Changed the daily limit from 22.0 to 24.0 miles",
    ]
  })
}
