// Canceling and restoring Scouts through the page.
import test_tabs { BrowserTab, css }
import server/scenarios { TestClient, kill, start, wait }
import ./main { play }
import ./notes
import ./test_calls {
  cancel, close_camp, march, trip_names, try_reroute, try_restore, wait_until_march,
}
import ./test_scouts { Outfit, by_cottonwood, open_sample, reserve_at, scouts_camps }
import ./test_screens { camps_shown, marks_on }

with scenarios, test_tabs

fn open_trip(client: TestClient, id: Str) -> BrowserTab { client.open_tab("/trips/{id}") }

fn cancel_on(tab: BrowserTab) {
  tab.click("Cancel trip")
  expect tab.is_visible("Its camps will be free for other trips.")
  tab.click("Give up the camps")
}

fn says_canceled(tab: BrowserTab) -> Bool { tab.screen().lower_ascii().contains("canceled") }

test "one press brings back the trip, with its camps and its notes" {
  set_time_limit(2m)
  play(() => {
    Outfit { mo: _, ann, bo, scouts } = open_sample()
    tab = open_trip(ann, scouts)
    tab.type(css("textarea"), "Two vegetarians")
    tab.click("Save notes")
    expect not tab.is_visible("Restore")
    cancel_on(tab)
    tab.click("Restore")
    expect not says_canceled(tab) and not tab.is_visible("Restore") and tab.is_visible("Change")

    kill()
    start([])
    expect open_trip(ann, scouts).value(css("textarea")) == "Two vegetarians"
    expect bo.send(Server.notes.of_trip(scouts)) is none
    other = bo.open_tab("/trips")
    expect other.texts(css(".row-link")) == ["Scouts"]
    expect other.texts(css("tbody .badge")) == ["Reserved"]
    other.click("River")
    expect marks_on(other)
      == ["1 Big Pine 2", "1 Otter Bar 3", "1 Survivor's Beach 4", "1 Miner's Cabin 5"]
    other.visit("/plan?launch=2027-03-02&people=16&nights=4&miles=22")
    expect other.count(css(".itinerary")) == 0 and other.is_visible("Allow 23.1 miles")
  })
}

test "it doesn't matter who canceled a trip, and it keeps its leader" {
  set_time_limit(2m)
  play(() => {
    Outfit { mo, ann, bo, scouts } = open_sample()
    cancel(mo, scouts)
    expect open_trip(bo, scouts).texts(css("main header button")) == ["Print"]
    expect try_restore(bo, scouts) == "Only this trip's leader or a manager can do that."
    wait_until_march(mo, 2)
    tab = open_trip(ann, scouts)
    tab.click("Restore")
    cancel_on(tab)
    expect tab.is_visible("ann canceled this trip, so it no longer has these camps.")
    office = open_trip(mo, scouts)
    office.click("Restore")
    expect not says_canceled(office) and office.is_visible("Mar 2 – Mar 6, 2027 · led by ann")
  })
}

test "only a manager restores a trip that's on the river, which keeps its reroute" {
  set_time_limit(2m)
  play(() => {
    outfit = open_sample()
    Outfit { mo, ann, bo: _, scouts } = outfit
    wait_until_march(mo, 4)
    close_camp(mo, "Miner's Cabin", 5, 6)
    expect try_reroute(mo, by_cottonwood(outfit)) == "Saved"
    tab = open_trip(mo, scouts)
    cancel_on(tab)
    expect open_trip(ann, scouts).texts(css("main header button")) == ["Print", "Rename"]
    expect try_restore(ann, scouts).contains("only a manager")
    tab.click("Restore")
    expect tab.is_visible("On the river")
    expect camps_shown(tab) == ["Big Pine", "Otter Bar", "Survivor's Beach", "Cottonwood"]
    expect tab.texts(css(".reroutes strong, .reroutes li")) == [
      "mo rerouted this trip on Thu, Mar 4, 2027",
      "Moved the night of Fri, Mar 5 from Miner's Cabin to Cottonwood",
    ]
  })
}

test "Restore is there on take-out day, and gone the day after" {
  set_time_limit(2m)
  play(() => {
    Outfit { mo, ann, bo, scouts } = open_sample()
    wait_until_march(mo, 6)
    tab = open_trip(mo, scouts)
    cancel_on(tab)
    tab.click("Restore")
    cancel_on(tab)
    tab.close()
    wait_until_march(mo, 7)
    for client in [mo, ann, bo] {
      later = open_trip(client, scouts)
      expect says_canceled(later) and not later.is_visible("Restore")
    }

    expect try_restore(mo, scouts) == "This trip is over."
  })
}

test "a press from a page that's out of date is refused, since the trip isn't canceled" {
  set_time_limit(2m)
  play(() => {
    Outfit { mo, ann, bo, scouts } = open_sample()
    cancel(ann, scouts)
    (tab, office) = (open_trip(ann, scouts), open_trip(mo, scouts))

    // A page follows other people's changes, so it's only out of date while a press is on its way.
    tab.set_network(:late_request(5s))
    tab.click("Restore")
    office.click("Restore")
    wait(6s)
    expect tab.screen().contains("This trip isn't canceled.") and trip_names(bo) == ["Scouts"]
  })
}

test "a press says why the trip can't have its camps back" {
  set_time_limit(2m)
  play(() => {
    Outfit { mo: _, ann, bo, scouts } = open_sample()
    cancel(ann, scouts)
    _ = reserve_at(bo, "Anglers", march(2), scouts_camps)
    tab = open_trip(ann, scouts)
    tab.click("Restore")
    expect tab.screen().contains("Big Pine has since been taken for Mar 2 by “Anglers”.")
    expect tab.is_visible("Canceled")
  })
}

test "a press restores the trip and isn't refused, whatever the network does" {
  set_time_limit(2m)
  play(() => {
    Outfit { mo: _, ann, bo, scouts } = open_sample()
    cancel(ann, scouts)
    tab = open_trip(ann, scouts)
    tab.set_network(each(:lost_request(1), :lost_reply(1), :repeat(5s)))
    tab.click("Restore")
    expect not scenarios.becomes_true(45s, () => tab.screen().contains("isn't canceled"))
    expect not says_canceled(tab) and trip_names(bo) == ["Scouts"]
  })
}
