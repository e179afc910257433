// Planning and reserving through the page. The camps are at miles 8, 13 (which holds 10), 16, 22,
// 27.5 and 33, and the take-out is at 40.
import test_tabs { css }
import server/scenarios { becomes_true, wait }
import ./main { play }
import ./test_calls { camp_named, cancel, trip_names }
import ./test_outfit { open_outfit, reserve }
import ./test_people { invited, signed_in }
import ./test_scouts { open_sample }
import ./test_screens { camps_shown, is_save_in_view, marks_on }

with scenarios, test_tabs

const two_nights = "/plan?launch=2027-03-10&people=8&nights=2&miles=20"
const reserve_button = "Reserve 2 nights for 8 people"

test "a leader describes a trip, and reserves the chain that's offered" {
  play(() => {
    _ = open_outfit()
    tab = invited("ann").open_tab("/plan")
    expect tab.value("Launch date") == "2027-03-01"
    tab.type("Launch date", "2027-03-10")
    tab.type("Nights", "2")
    expect camps_shown(tab) == ["Cedar", "Elm"]
    tab.type("People, with guides", "8")
    expect camps_shown(tab) == ["Birch", "Elm"]
    tab.click(reserve_button)
    expect tab.address().starts_with("/plan")  // It has no name yet.
    tab.type("Trip name", "Scouts")
    tab.click(reserve_button)
    expect tab.is_visible("Mar 10 – Mar 12, 2027 · led by ann")
    expect camps_shown(tab) == ["Birch", "Elm"]
  })
}

test "README.md's example gives the same trip on any date" {
  set_time_limit(2m)
  play(() => {
    wait(each(0h, 20h, 305 * 24h))
    tab = signed_in("admin").open_tab("/")
    tab.click("Try a sample river")
    tab.click("Plan")
    tab.type("People, with guides", "16")
    tab.type("Nights", "4")
    tab.type("Longest day, in miles", "22")
    expect camps_shown(tab) == ["Big Pine", "Otter Bar", "Survivor's Beach", "Miner's Cabin"]
    expect tab.texts(css(".miles")) == ["16.4 mi", "18.8 mi", "19.4 mi", "16.3 mi", "13.1 mi"]
    tab.type("Trip name", "Scouts")
    tab.click("Reserve 4 nights for 16 people")
    tab.click("River")
    expect tab.texts(css(".legend strong")) == ["Scouts"] and tab.count(css(".night")) == 4
  })
}

test "a leader whose limit is too low can raise it, or pick a better date" {
  play(() => {
    _ = reserve(open_outfit(), "Scouts", 11, ["Elm"])
    tab = invited("ann").open_tab("/plan?launch=2027-03-10&people=8&nights=2&miles=14.5")
    expect tab.is_visible("No chain keeps every day within 14.5 miles")
    expect tab.texts(css(".week strong"))
      == ["14.5 mi", "14.5 mi", "14.5 mi", "17.0 mi", "14.5 mi", "14.5 mi", "14.5 mi"]
    expect tab.texts(css(".week button:not(.fits) small")) == ["Wed, Mar 10"]
    tab.click("Allow 17.0 miles")
    expect camps_shown(tab) == ["Cedar", "Fir"]
    tab.click(css(".week small", text: "Thu, Mar 11"))
    expect camps_shown(tab) == ["Birch", "Elm"] and tab.value("Launch date") == "2027-03-11"
  })
}

test "a trip that can't be had is explained" {
  play(() => {
    tab = open_outfit().open_tab(two_nights)
    tab.type("Nights", "7")
    expect tab.is_visible("There aren't enough free camps for 7 nights")
    tab.type("People, with guides", "21")
    expect tab.is_visible("No camp for 21 people is free on Wed, Mar 10")
    tab.visit("/plan?launch=2027-02-28")
    expect tab.is_visible("That launch date has passed.")
  })
}

test "of two leaders who press Reserve at once, the second is told and gets a new chain" {
  play(() => {
    manager = open_outfit()
    (ann, bo) = (invited("ann").open_tab(two_nights), invited("bo").open_tab(two_nights))
    ann.type("Trip name", "Ann's")
    bo.type("Trip name", "Bo's")
    bo.set_network(:late_request(2s))
    bo.click(reserve_button)
    ann.click(reserve_button)
    wait(10s)
    bo.set_network(:ok)
    expect bo.is_visible("Birch was just taken for Mar 10 by “Ann's”. Nothing was saved.")
    expect trip_names(manager) == ["Ann's"] and camps_shown(bo) == ["Cedar", "Fir"]
    bo.click(reserve_button)
    expect trip_names(manager) == ["Ann's", "Bo's"]
  })
}

test "an offer that changed on the screen isn't reserved by the first press" {
  play(() => {
    manager = open_outfit()
    tab = invited("ann").open_tab(two_nights)
    tab.type("Trip name", "Ann's")
    _ = reserve(manager, "Scouts", 11, ["Elm"])
    expect becomes_true(15s, () => camps_shown(tab) == ["Cedar", "Fir"])
    tab.click(reserve_button)
    expect tab.has_text(css("body"), "has changed since") and trip_names(manager) == ["Scouts"]
    tab.click(reserve_button)
    expect trip_names(manager) == ["Scouts", "Ann's"]
  })
}

test "nor is one that changed again after a press was refused" {
  play(() => {
    manager = open_outfit()
    tab = invited("ann").open_tab(two_nights)
    tab.type("Trip name", "Ann's")
    tab.set_network(:late_request(2s))
    tab.click(reserve_button)
    _ = reserve(manager, "First", 10, ["Birch"])
    wait(10s)
    expect camps_shown(tab) == ["Cedar", "Elm"]
    _ = reserve(manager, "Second", 11, ["Elm"])
    expect becomes_true(15s, () => camps_shown(tab) == ["Cedar", "Fir"])
    tab.click(reserve_button)
    expect trip_names(manager) == ["First", "Second"]
  })
}

test "nor is one that moved to the next day at midnight" {
  play(() => {
    manager = open_outfit()
    tab = invited("ann").open_tab("/plan?people=8&nights=2")
    tab.type("Trip name", "Ann's")
    wait(23h)
    expect tab.value("Launch date") == "2027-03-02"
    tab.click(reserve_button)
    expect trip_names(manager).is_empty()
  })
}

test "nor is one that comes back after a refusal left no offer" {
  play(() => {
    manager = open_outfit()
    tab = invited("ann").open_tab("/plan?launch=2027-03-10&people=8&nights=2&miles=14.5")
    tab.type("Trip name", "Ann's")
    tab.set_network(:late_request(2s))
    tab.click(reserve_button)
    in_the_way = reserve(manager, "First", 10, ["Birch"])
    wait(10s)
    expect tab.is_visible("No chain keeps every day within 14.5 miles")
    cancel(manager, in_the_way)
    wait(20s)
    tab.click(reserve_button)
    expect tab.is_visible("The offer has changed since you asked for it. Read it, and press again.")
    tab.click(reserve_button)
    expect trip_names(manager) == ["First", "Ann's"]
  })
}

test "nor is one for another date, which changed while an earlier press was being refused" {
  play(() => {
    manager = open_outfit()
    tab = invited("ann").open_tab(two_nights)
    tab.type("Trip name", "Ann's")
    tab.set_network(:late_request(20s), only: "/trips/reserve")
    tab.click(reserve_button)
    _ = reserve(manager, "First", 10, ["Birch"])
    expect becomes_true(5s, () => camps_shown(tab) == ["Cedar", "Elm"])
    tab.click(css(".week small", text: "Sat, Mar 13"))
    expect becomes_true(5s, () => tab.is_visible("Launch · Sat, Mar 13"))
    expect camps_shown(tab) == ["Birch", "Elm"]
    _ = reserve(manager, "Second", 13, ["Birch"])
    expect becomes_true(5s, () => camps_shown(tab) == ["Cedar", "Elm"])
    wait(40s)
    tab.click(reserve_button)
    expect camps_shown(tab) == ["Cedar", "Elm"] and trip_names(manager) == ["First", "Second"]
    expect tab.has_text(css("body"), "has changed since")
  })
}

test "a limit that can't be read isn't reserved as the one before it" {
  play(() => {
    manager = open_outfit()
    tab = manager.open_tab(two_nights)
    tab.type("Trip name", "Gentle")
    tab.type("Longest day, in miles", "12.25")
    tab.click(reserve_button)
    expect trip_names(manager).is_empty()
    expect tab.is_visible(allowed_miles) and not tab.has_text(css("#save-offer"), "isn't valid")
    expect tab.bounding_box(css(".field-error")).height <= 1.0
  })
}

const allowed_miles = "Enter from 0.1 to 3,000 miles, to one decimal place, such as 15 or 12.5."

test "a field says what's allowed from when it's wrong until it's right, with or without an offer" {
  play(() => {
    tab = open_outfit().open_tab(each(two_nights, "/plan?nights=7"))
    for (label, text, allowed) in [
      ("Nights", "31", "Enter from 1 to 30 nights."),
      ("Nights", "", "Enter from 1 to 30 nights."),
      ("People, with guides", "2.5", "Enter from 1 to 200 people."),
      ("Longest day, in miles", "12 mi", allowed_miles),
      ("Longest day, in miles", "0", allowed_miles),
    ] {
      good = tab.value(label)
      tab.type(label, text)
      (field, line) = (tab.bounding_box(label), tab.bounding_box(css(".allowed", text: allowed)))
      expect tab.is_visible(allowed) and line.x == field.x and line.y >= field.y + field.height
      tab.focus("Launch date")
      expect tab.is_visible(allowed) and not tab.screen().contains("isn't valid")
      tab.type(label, good)
      expect not tab.is_visible(allowed)
    }
  })
}

test "the old offer isn't reserved while the answer for a new date is on its way" {
  play(() => {
    manager = open_outfit()
    tab = manager.open_tab(two_nights)
    tab.type("Trip name", "Later")
    tab.set_network(:lost_request(2), only: "/planner/plan")
    tab.type("Launch date", "2027-03-20")
    tab.click(reserve_button)
    wait(30s)
    expect trip_names(manager).is_empty()
    tab.click(reserve_button)
    expect tab.is_visible("Mar 20 – Mar 22, 2027 · led by Admin")
  })
}

test "a trip is reserved once, whatever the network does" {
  play(() => {
    manager = open_outfit()
    tab = manager.open_tab(two_nights)
    tab.type("Trip name", "Once")
    tab.set_network(each(:lost_request(1), :lost_reply(1), :repeat(5s)))
    tab.click(reserve_button)
    wait(45s)
    expect trip_names(manager) == ["Once"] and tab.address().starts_with("/trips/")
  })
}

test "the offer is drawn among the other trips, in place of the one that it would replace" {
  play(() => {
    manager = open_outfit()
    _ = reserve(manager, "Scouts", 11, ["Elm"])
    tab = manager.open_tab("{two_nights}&trip={reserve(manager, "Mine", 9, ["Dogwood"])}")
    expect marks_on(tab) == ["Elm 11", "1 Cedar 10", "2 Fir 11"]
  })
}

test "a leader picks one night's camp, and the planner works around it" {
  play(() => {
    manager = open_outfit()
    tab = manager.open_tab(two_nights)
    picker = "Pick a camp for night 2"
    expect tab.texts(css(".itinerary li:nth-child(3) option"))
      == ["Swap…", "Dogwood, mile 22.0", "Elm, mile 27.5", "Fir, mile 33.0"]
    tab.type(picker, camp_named(manager, "Fir").id)
    expect camps_shown(tab) == ["Cedar", "Fir"]
    tab.click("Clear my picks")
    expect camps_shown(tab) == ["Birch", "Elm"]

    tab.type(picker, camp_named(manager, "Dogwood").id)
    tab.type("Trip name", "Picky")
    tab.click(reserve_button)
    expect tab.address().starts_with("/trips/") and camps_shown(tab) == ["Birch", "Dogwood"]

    tab.click("Change")
    expect camps_shown(tab) == ["Birch", "Elm"]
    tab.click("Keep the same camps")
    expect camps_shown(tab) == ["Birch", "Dogwood"]
  })
}

test "a pick that's taken is explained, and the week shows the dates on which it's free" {
  play(() => {
    manager = open_outfit()
    _ = reserve(manager, "Scouts", 11, ["Elm"])
    tab = manager.open_tab("{two_nights}&camps=,{camp_named(manager, "Elm").id}")
    expect tab.is_visible("The camp that you picked for Thu, Mar 11 can't be had")
    expect tab.texts(css(".week button:not(.fits) small")) == ["Wed, Mar 10"]
  })
}

test "Reserve is in view, however many nights there are" {
  play(() => {
    outfit = open_sample()
    for query in ["nights=5", "nights=15", "nights=5&trip={outfit.scouts}"] {
      expect is_save_in_view(outfit.ann.open_tab("/plan?{query}"))
    }
  })
}
