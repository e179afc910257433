// Saving a reroute, by calls straight to the server.
import calls { Seen }
import tasks
import server/scenarios
import ../share/booking { Booking, Request, Route }
import ../share/measures
import ./account
import ./camps
import ./main { play }
import ./test_books { play_on_book_before_reroutes }
import ./test_calls {
  camp_named, close_camp, edit_camp, march, terms_of, try_reroute, wait_until_march,
}
import ./test_people { signed_in }
import ./test_scouts {
  by_cottonwood, camps_of, made_up_offer, open_sample, reserve_at, scouts_camps,
}
import ./trips { RerouteOffer }

with scenarios

test "a book from before there were reroutes opens with its trips as they were" {
  play_on_book_before_reroutes(outfit => {
    listed = outfit.bo.send(Server.trips.list(false))
    expect listed.map(it => Text(it.name)) == ["Scouts", "Anglers"]
    expect listed.all(it => camps_of(it.booking) == scouts_camps and it.reroutes.is_empty())
  })
}

test "only a manager reroutes, from the day after launch through take-out day" {
  play(() => {
    outfit = open_sample()
    for day in 1..=7 {
      wait_until_march(outfit.mo, day)
      offer = made_up_offer(outfit, kept: 4, [], daily_limit: measures.Miles(22 + day))
      for leader in [outfit.ann, outfit.bo] {
        expect try_reroute(leader, offer) == "Only a manager can reroute a trip."
      }

      expect try_reroute(outfit.mo, offer) == match day {
        1 | 2 => "A trip can't be rerouted until the day after its launch."
        7 => "This trip is over."
        else => "Saved"
      }
    }

    expect outfit.trip().reroutes.map(it => it.date.day) == [3, 4, 5, 6]
  })
}

test "a reroute can't change a night that has passed, the launch date or the group" {
  play(() => {
    outfit = open_sample()
    wait_until_march(outfit.mo, 5)
    (before, good) = (outfit.trip(), by_cottonwood(outfit))
    Booking { request, route } = good.booking
    for offer in [
      made_up_offer(outfit, kept: 2, ["Elk Meadow", "Cottonwood"], daily_limit: 30),
      made_up_offer(outfit, kept: 2, [], daily_limit: 50),
      RerouteOffer {
        ..good,
        booking: Booking { request: Request { ..request, people: 8 }, route },
      },
      RerouteOffer {
        ..good,
        booking: Booking { request: Request { ..request, launch: march(5) }, route },
      },
    ] {
      expect try_reroute(outfit.mo, offer)
        == "A reroute can't change the launch date, the group or a night that has passed."
    }

    expect outfit.trip() == before
  })
}

test "a reroute is refused whole if a camp is taken, closed, too small or already slept at" {
  play(() => {
    outfit = open_sample()
    mo = outfit.mo
    wait_until_march(mo, 4)
    _ = reserve_at(outfit.bo, "Anglers", march(4), ["Homestead", "Cottonwood"], 8, 40)
    close_camp(mo, "Heron Island", 5, 5)
    edit_camp(mo, "Otter Bar", camp => camp.mile = 69)
    before = outfit.trip()
    for (camp, why) in [
      ("Cottonwood", "Cottonwood was just taken for Mar 5 by “Anglers”."),
      ("Heron Island", "Heron Island is closed on Mar 5 (Fire)."),
      ("Veil Falls", "Veil Falls doesn't hold 16 people."),
      ("Otter Bar", "The trip has already stayed at Otter Bar."),
    ] {
      offer = made_up_offer(outfit, kept: 2, ["Elk Meadow", camp], daily_limit: 30)
      expect try_reroute(mo, offer) == "{why} Nothing was saved." and outfit.trip() == before
    }
  })
}

test "an offer is refused once the trip is rerouted, even back again, or the day is over" {
  play(() => {
    outfit = open_sample()
    mo = outfit.mo
    wait_until_march(mo, 4)
    first = by_cottonwood(outfit)
    expect try_reroute(mo, first) == "Saved"
    expect try_reroute(mo, made_up_offer(outfit, kept: 3, ["Miner's Cabin"])) == "Saved"
    expect try_reroute(mo, first) == "This trip has just been rerouted. Nothing was saved."

    second = by_cottonwood(outfit)
    wait_until_march(mo, 5)
    expect try_reroute(mo, second) == "It's now Mar 5 on the river. Nothing was saved."

    third = by_cottonwood(outfit)
    mo.send(Server.trips.cancel(terms_of(mo, outfit.scouts)))
    expect try_reroute(mo, third) == "This trip has been canceled."
    expect camps_of(outfit.trip().booking) == scouts_camps and outfit.trip().reroutes.size == 2
  })
}

test "a camp's new name is no change to save" {
  play(() => {
    outfit = open_sample()
    wait_until_march(outfit.mo, 4)
    edit_camp(outfit.mo, "Miner's Cabin", camp => camp.name = "Old Mine")
    expect try_reroute(outfit.mo, made_up_offer(outfit, kept: 3, ["Old Mine"]))
      .starts_with("Nothing would change")
  })
}

test "of two reroutes and a reservation that want one camp at once, just one is saved" {
  set_time_limit(3m)
  play(() => {
    outfit = open_sample()
    wait_until_march(outfit.mo, 4)
    (admin, offer) = (signed_in("admin"), by_cottonwood(outfit))
    request = Request { launch: march(5), people: 8, nights: 1, daily_limit: 80 }
    route = Route { ..offer.booking.route, stops: [offer.booking.route.stops[3]] }
    (first, second, reserved) = simulate(only: [], () => {
      tasks.all(
        () => outfit.mo.post_call(Server.trips.reroute(Seen.of(offer))).status(),
        () => admin.post_call(Server.trips.reroute(Seen.of(offer))).status(),
        () => outfit.bo.post_call(Server.trips.reserve(Seen.of(Booking { request, route }), "Bo's"))
          .status(),
      )
    })

    expect [first, second, reserved].count(status => status == 400) == 2
    trip = outfit.trip()
    expect trip.reroutes.size == if reserved == 200 { 0 } else { 1 }
    expect camps_of(trip.booking)[3] == if reserved == 200 { "Miner's Cabin" } else { "Cottonwood" }
  })
}

test "a record keeps the names that the manager and the camps had that day" {
  play(() => {
    outfit = open_sample()
    wait_until_march(outfit.mo, 4)
    expect try_reroute(outfit.mo, by_cottonwood(outfit)) == "Saved"
    records = outfit.trip().reroutes
    _ = outfit.mo.send(Server.account.rename(calls.Edit.of("mo", "ann")))
    edit_camp(outfit.mo, "Cottonwood", camp => camp.name = "Poplar")
    outfit.mo.send(Server.camps.remove(Seen.of(camp_named(outfit.mo, "Miner's Cabin"))))
    expect outfit.trip().reroutes == records
  })
}

test "a manager is warned of each trip once, by its first closed night and then by name" {
  play(() => {
    outfit = open_sample()
    _ = reserve_at(outfit.bo, "Zephyr", march(3), ["Homestead"], daily_limit: 80)
    _ = reserve_at(outfit.bo, "anglers", march(4), ["Homestead"], daily_limit: 80)
    for camp in ["Homestead", "Survivor's Beach", "Miner's Cabin"] {
      close_camp(outfit.mo, camp, 3, 5)
    }

    expect outfit.mo.send(Server.trips.with_closed_camps()).map(it => Text(it.name))
      == ["Zephyr", "anglers", "Scouts"]
    wait_until_march(outfit.mo, 5)
    expect outfit.mo.send(Server.trips.with_closed_camps()).map(it => Text(it.name)) == ["Scouts"]
  })
}
