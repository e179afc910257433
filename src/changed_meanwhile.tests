// Someone else changes Scouts while a screen for changing or rerouting it is open.
import calls { Edit, Seen }
import random
import test_tabs { BrowserTab, css }
import server/scenarios { wait }
import ../share/booking { Booking, Request }
import ../share/measures
import ./main { play }
import ./notes
import ./planner { Inquiry }
import ./test_calls { camp_named, cancel, edit_camp, march, terms_of, try_reroute, try_restore }
import ./test_people { invited }
import ./test_scouts { Outfit, camps_of, made_up_offer, open_change, open_reroute, open_sample }
import ./test_screens { camps_shown }
import ./trips

with scenarios, test_tabs

const save_change = "Change to these camps"
const start_again = "Start from the trip as it is now"
const people_field = "People, with guides"
const miles_field = "Longest day, in miles"

// Mo gives Scouts the chain that he's offered for an edited request.
fn change_as_mo(outfit: Outfit, make_edit: fn(edit Request), picks: [Text] = []) {
  var request = outfit.trip().booking.request
  make_edit(edit request)
  Request { launch, people, nights, daily_limit } = request
  inquiry = Inquiry { launch, people, nights, daily_limit, trip_id: outfit.scouts, picks }
  some(:offer(booking)) = outfit.mo.send(Server.planner.plan(inquiry))?.outcome else never
  outfit.mo.send(Server.trips.change(terms_of(outfit.mo, outfit.scouts), Seen.of(booking)))
}

// Gives an open screen the time to hear of other people's changes.
fn catch_up() { wait(20s) }

// What the screen says that the trip has become. It's empty if the screen isn't out of date.
fn trip_now(tab: BrowserTab) -> List<Text> { tab.texts(css(".changed-meanwhile dd")) }

test "no press undoes a change that Ann hasn't started from, even after a reload" {
  play(() => {
    outfit = open_sample()
    tab = open_change(outfit)
    change_as_mo(outfit, it => it = Request { ..it, people: 22, daily_limit: 25 })
    mos = outfit.trip().booking
    if each(true, false) { catch_up() }
    if each(true, false) { tab.type("Launch date", "2027-03-03") }
    tab.click(save_change)
    tab.click(save_change)
    tab.click(css(".week small", text: "Thu, Mar 4"))
    tab.click(save_change)
    tab.reload()
    tab.click(save_change)
    expect outfit.trip().booking == mos
    expect tab.is_visible("This trip has changed")
      and trip_now(tab) == [
        "Mar 2 – Mar 6, 2027",
        "22 people",
        "25.0 miles",
        "Big Pine, Homestead, Last Chance, and Cottonwood",
      ]

    tab.click(start_again)
    tab.type("Launch date", "2027-03-03")
    tab.click(save_change)
    expect outfit.trip().booking
      == Booking { ..mos, request: Request { ..mos.request, launch: march(3) } }
  })
}

test "a change that keeps the camps stops a press too, and so does the next one" {
  play(() => {
    outfit = open_sample()
    tab = open_change(outfit)
    for people in [15, 14] {
      change_as_mo(outfit, it => it.people = people)
      mos = outfit.trip().booking
      catch_up()
      tab.type("Launch date", "2027-03-03")
      tab.click(save_change)
      expect outfit.trip().booking == mos and trip_now(tab)[1] == "{people} people"
      tab.click(start_again)
    }

    tab.type(people_field, "16")
    tab.click(save_change)
    expect outfit.trip().booking.request
      == Request { launch: march(2), people: 16, nights: 4, daily_limit: 22 }
  })
}

test "a new name or note doesn't put the screen out of date" {
  play(() => {
    outfit = open_sample()
    Outfit { mo, ann, bo: _, scouts } = outfit
    tab = open_change(outfit)
    tab.type("Launch date", "2027-03-03")
    _ = mo.send(Server.trips.rename(scouts, Edit.of("Scouts", "Troop 9")))
    _ = mo.send(Server.notes.save(scouts, Edit.of("", "Two vegetarians")))
    if each(true, false) { catch_up() }
    tab.click(save_change)
    expect outfit.trip().booking.request.launch == march(3) and outfit.trip().name == "Troop 9"
    expect ann.send(Server.notes.of_trip(scouts)) == "Two vegetarians"
  })
}

test "nor does a new name for a camp that she's giving up, or a change that has been undone" {
  play(() => {
    outfit = open_sample()
    tab = open_change(outfit)
    tab.type("Nights", "5")
    change_as_mo(outfit, it => it.people = 15)
    catch_up()
    change_as_mo(outfit, it => it.people = 16)
    edit_camp(outfit.mo, "Otter Bar", camp => camp.name = "Otter Beach")
    catch_up()
    tab.click(save_change)
    expect outfit.trip().booking.request.nights == 5
  })
}

test "nor does canceling and restoring the trip" {
  play(() => {
    outfit = open_sample()
    tab = open_change(outfit)
    tab.type("Launch date", "2027-03-03")
    cancel(outfit.mo, outfit.scouts)
    catch_up()
    expect tab.texts(css("h1")) == ["This trip has been canceled."]
    expect try_restore(outfit.mo, outfit.scouts) == "Saved"
    tab.reload()
    tab.click(save_change)
    expect outfit.trip().booking.request.launch == march(3)
  })
}

test "with no offer the change is shown too, and starting again clears her picks and bad entries" {
  play(() => {
    outfit = open_sample()
    tab = open_change(outfit)
    tab.click("Keep the same camps")
    tab.type("Nights", "15")
    tab.type(miles_field, "12 mi")
    change_as_mo(outfit, it => it.people = 15)
    catch_up()
    tab.click(start_again)
    expect fields(tab) == ["2027-03-02", "15", "4", "22.0"] and trip_now(tab).is_empty()
    expect not tab.is_visible("Clear my picks")
  })
}

test "typing while the fresh start is on its way doesn't keep the old group size" {
  play(() => {
    outfit = open_sample()
    tab = open_change(outfit)
    change_as_mo(outfit, it => it.people = 15)
    catch_up()
    tab.set_network(:lost_request(3), only: "/planner/plan")
    tab.click(start_again)
    tab.type("Launch date", "2027-03-03")
    tab.click(save_change)
    wait(30s)
    tab.click(save_change)
    expect outfit.trip().booking.request
      == Request { launch: march(3), people: 15, nights: 4, daily_limit: 22 }
  })
}

test "an old bookmark, which doesn't say how the trip was, saves once she has started again" {
  play(() => {
    outfit = open_sample()
    tab = outfit.ann.open_tab("/plan?trip={outfit.scouts}&launch=2027-03-02&people=12")
    tab.click(save_change)
    expect tab.is_visible("This trip may have changed")
    expect outfit.trip().booking.request.people == 16
    tab.click(start_again)
    tab.type(people_field, "12")
    tab.click(save_change)
    expect outfit.trip().booking.request.people == 12
  })
}

test "her own change isn't taken for someone else's while the trip's page is on its way" {
  play(() => {
    outfit = open_sample()
    tab = open_change(outfit)
    tab.type(people_field, "12")
    tab.set_network(:late_request(5s), only: "/trips/one")
    tab.click(save_change)
    for _ in 0..10 {
      expect trip_now(tab).is_empty()
      wait(1s)
    }

    expect tab.address() == "/trips/{outfit.scouts}"
  })
}

// None of these changes what Ann is offered, since a trip's own camps are free for it.
fn meddle(outfit: Outfit, begun: Booking, edit rng: random.Rng) {
  Outfit { mo, ann: _, bo: _, scouts } = outfit
  match rng.below(7) {
    0 => change_as_mo(outfit, it => it.launch = march(2 + rng.below(2)))
    1 => change_as_mo(outfit, it => it.people = 15 + rng.below(2))
    2 => change_as_mo(outfit, it => it.nights = 4 + rng.below(2))
    3 => change_as_mo(outfit, it => it.daily_limit = if rng.below(2) == 0 { 22 } else { 23 })
    4 => change_as_mo(outfit, _ => {}, picks: ["", "", "", camp_named(mo, "Cottonwood").id])
    5 => mo.send(Server.trips.change(terms_of(mo, scouts), Seen.of(begun)))
    else =>
      _ = mo.send(Server.trips.rename(scouts, Edit.of(outfit.trip().name, "No. {rng.below(9)}")))
  }
}

fn fiddle(tab: BrowserTab, edit rng: random.Rng) {
  match rng.below(7) {
    0 => tab.type("Launch date", "2027-03-0{2 + rng.below(3)}")
    1 => tab.type(people_field, "{12 + rng.below(5)}")
    2 => tab.type(miles_field, "{22 + rng.below(5)}.0")
    3 => tab.click(css(".week small", text: "Thu, Mar 4"))
    4 => tab.click("Keep the same camps")
    5 => tab.reload()
    else => {
      tab.click("Back to the trip")
      tab.back()
    }
  }
}

fn fields(tab: BrowserTab) -> List<Text> {
  ["Launch date", people_field, "Nights", miles_field].map(it => tab.value(it))
}

fn as_typed(request: Request) -> List<Text> {
  ["{request.launch}", "{request.people}", "{request.nights}", "{request.daily_limit}"]
}

test "whatever either of them does, a press saves just if the trip is as Ann started from it" {
  set_time_limit(5m)
  play(() => {
    outfit = open_sample()
    tab = open_change(outfit)
    var rng = random.new(each(0..6)), begun = outfit.trip().booking
    for _ in 0..8 {
      for _ in 0..rng.below(3) { meddle(outfit, begun, edit rng) }
      catch_up()
      for _ in 0..rng.below(3) { fiddle(tab, edit rng) }
      current = outfit.trip().booking
      is_out_of_date = current != begun
      if not is_out_of_date { expect not tab.is_visible(start_again) }

      // The camps that she kept may be for another number of nights.
      if not tab.is_visible(save_change) { tab.click("Clear my picks") }
      (typed, offered) = (fields(tab), camps_shown(tab))
      tab.click(save_change)
      saved = outfit.trip().booking
      if not is_out_of_date {
        expect as_typed(saved.request) == typed and camps_of(saved) == offered
        tab.click("Change")
        begun = saved
        continue
      }

      expect saved == current and tab.is_visible(start_again)
      if rng.below(2) == 0 { continue }
      tab.click(start_again)
      if rng.below(2) == 0 { tab.reload() }
      expect fields(tab) == as_typed(current.request) and not tab.is_visible("Clear my picks")
      begun = current
    }
  })
}

test "a manager is shown another's reroute before replacing it, even after typing or a reload" {
  play(() => {
    outfit = open_sample()
    tab = open_reroute(outfit, day: 5)
    tab.type(miles_field, "23")
    others = made_up_offer(outfit, kept: 3, ["Cottonwood"], daily_limit: 25)
    expect try_reroute(invited("meg", :manager), others) == "Saved"
    catch_up()
    match each(0..5) {
      0 => {}
      1 => tab.type(miles_field, "24")
      2 => tab.type("Pick a camp for night 4", camp_named(outfit.mo, "Miner's Cabin").id)
      3 => tab.reload()
      else => {
        tab.click("Back to the trip")
        tab.back()
      }
    }

    tab.click("Save this route")
    expect outfit.trip().booking == others.booking
    expect tab.texts(css(".reroutes strong, .reroutes li")) == [
      "meg rerouted this trip on Fri, Mar 5, 2027",
      "Moved the night of Fri, Mar 5 from Miner's Cabin to Cottonwood",
      "Changed the daily limit from 22.0 to 25.0 miles",
    ]

    tab.set_network(:lost_request(3), only: "/trips/one")
    tab.click("Save this route")
    expect camps_of(outfit.trip().booking)[3] == "Miner's Cabin"

    // While the trip's page is on its way, his own reroute isn't taken for another's.
    expect tab.is_visible("Reroute Scouts") and not tab.screen().contains("mo rerouted")
  })
}

test "each reroute of another manager's stops one press" {
  play(() => {
    (outfit, meg) = (open_sample(), invited("meg", :manager))
    tab = open_reroute(outfit, day: 5)
    tab.type(miles_field, "23")
    for daily_limit in [25, 26] {
      megs = made_up_offer(outfit, kept: 3, ["Cottonwood"], measures.Miles(daily_limit))
      expect try_reroute(meg, megs) == "Saved"
      catch_up()
      tab.click("Save this route")
      expect outfit.trip().booking == megs.booking
      expect tab.is_visible(
        "This trip has just been rerouted. Read the new offer, and press again."
      )
    }

    expect tab.texts(css(".reroutes li")) == [
      "Moved the night of Fri, Mar 5 from Miner's Cabin to Cottonwood",
      "Changed the daily limit from 22.0 to 25.0 miles",
      "Changed the daily limit from 25.0 to 26.0 miles",
    ]

    tab.click("Save this route")
    trip = outfit.trip()
    expect camps_of(trip.booking)[3] == "Miner's Cabin" and trip.booking.request.daily_limit == 23
    expect trip.reroutes.size == 3
  })
}
