// What a manager is offered for Scouts, and what saving that does to the book.
import calls { Seen }
import server/scenarios
import ../share/booking { DailyLimit }
import ../share/measures
import ./camps
import ./main { play }
import ./planner { RerouteInquiry, ReroutePlan }
import ./test_calls {
  camp_named, close_camp, edit_camp, march, save_river, try_reroute, wait_until_march,
}
import ./test_outfit { open_river, with_take_out }
import ./test_scouts { Outfit, camps_of, open_sample, reserve_at }
import ./trips { RerouteOffer }

with scenarios

fn ask(
  outfit: Outfit,
  nights: Size,
  daily_limit: DailyLimit = 22,
  picks: [Text] = [],
) -> ReroutePlan {
  inquiry = RerouteInquiry { trip_id: outfit.scouts, nights, daily_limit, picks }
  outfit.mo.send(Server.planner.reroute(inquiry))
}

// The camps and the days that are still to come.
fn offered(plan: ReroutePlan) -> Text {
  :offer(booking) = plan.outcome else return "no offer"
  slept = booking.request.nights - plan.nights
  days = booking.route.day_lengths()[slept..].map(it => "{it}")
  "{camps_of(booking)[slept..].join(", ")} ({days.join(", ")})"
}

fn take_offer(outfit: Outfit, plan: ReroutePlan) {
  :offer(booking) = plan.outcome else panic("there's no offer")
  earlier_reroutes = plan.trip.reroutes.size
  offer = RerouteOffer { trip_id: outfit.scouts, date: plan.today, earlier_reroutes, booking }
  expect try_reroute(outfit.mo, offer) == "Saved"
}

test "a closed camp is got round by a longer day or another night, which frees the old camps" {
  play(() => {
    outfit = open_sample()
    wait_until_march(outfit.mo, 3)
    close_camp(outfit.mo, "Otter Bar", 3, 5)
    expect ask(outfit, nights: 3).outcome == :too_far(23.1)
    expect offered(ask(outfit, 3, 23.1))
      == "Homestead, Survivor's Beach, Miner's Cabin (15.1, 23.1, 16.3, 13.1)"
    expect offered(ask(outfit, 3, 24, ["", camp_named(outfit.mo, "Painted Wall").id]))
      == "Painted Wall, Survivor's Beach, Miner's Cabin (23.4, 14.8, 16.3, 13.1)"

    longer = ask(outfit, nights: 4)
    expect offered(longer)
      == "Homestead, Last Chance, Elk Meadow, Miner's Cabin (15.1, 11.9, 14.7, 12.8, 13.1)"
    take_offer(outfit, longer)
    expect outfit.trip().booking.request.take_out_date() == march(7)
    _ = reserve_at(outfit.bo, "On the 4th", march(4), ["Survivor's Beach"], daily_limit: 80)
    _ = reserve_at(outfit.bo, "On the 5th", march(5), ["Miner's Cabin"], daily_limit: 80)
    picks: List<Text> = [camp_named(outfit.bo, "Miner's Cabin").id]
    inquiry = planner.Inquiry { launch: march(6), people: 8, nights: 1, daily_limit: 80, picks }
    expect outfit.bo.send(Server.planner.plan(inquiry))?.outcome == some(:pick_not_free(march(6)))
  })
}

test "the offer goes by the days still to come, and the limit by all of them" {
  play(() => {
    outfit = open_sample()
    wait_until_march(outfit.mo, 4)
    close_camp(outfit.mo, "Miner's Cabin", 5, 6)
    expect offered(ask(outfit, nights: 3))
      == "Last Chance, Elk Meadow, Heron Island (8.2, 14.7, 16.3, 9.6)"
    expect ask(outfit, 3, daily_limit: each(10, 18)).outcome == :too_far(18.8)
  })
}

test "a trip can take out today, and can't have more than 30 nights in all" {
  play(() => {
    outfit = open_sample()
    wait_until_march(outfit.mo, 5)
    for nights in [6, 27] {
      expect ask(outfit, nights, daily_limit: 3_000).outcome == :no_chain
    }

    for nights in [28, 1 << 50] { expect ask(outfit, nights).outcome == :too_many_nights }
    expect ask(outfit, nights: 0).outcome == :too_far(29.4)

    take_offer(outfit, ask(outfit, 0, 29.4))
    request = outfit.trip().booking.request
    expect request.nights == 3 and request.take_out_date() == march(5)
    expect offered(ask(outfit, 1, 29.4)) == "Miner's Cabin (16.3, 13.1)"
    _ = reserve_at(outfit.bo, "Tonight", march(5), ["Miner's Cabin"], daily_limit: 80)
  })
}

test "what has become of the camps behind a trip doesn't stop it, and it never goes back to one" {
  play(() => {
    outfit = open_sample()
    mo = outfit.mo
    wait_until_march(mo, 4)
    close_camp(mo, "Survivor's Beach", 4, 4)
    wait_until_march(mo, 5)
    mo.send(Server.camps.remove(Seen.of(camp_named(mo, "Otter Bar"))))
    edit_camp(mo, "Big Pine", camp => camp.capacity = 4)
    edit_camp(mo, "Survivor's Beach", camp => camp.mile = 69.3)
    close_camp(mo, "Miner's Cabin", 5, 5)
    if each(false, true) { edit_camp(mo, "Big Pine", camp => camp.name = "Burnt Pine") }

    plan = ask(outfit, nights: 1)
    expect offered(plan) == "Cottonwood (11.9, 17.5)"
    take_offer(outfit, plan)
    expect outfit.trip().booking.route.stops.map(it => "{it.mile}")
      == ["16.4", "35.2", "54.6", "66.5"]
    expect plan.shown == outfit.trip().booking
  })
}

test "the longest trip on the largest river can be rerouted" {
  set_time_limit(3m)
  play(() => {
    manager = open_river()
    save_river(manager, with_take_out(310))
    for mile in 1..=300 {
      _ = manager.send(Server.camps.add(camps.Camp {
        name: "{mile}",
        mile: measures.Miles(mile),
        capacity: 30,
      }))
    }

    id = reserve_at(manager, "Long", march(1), List.filled_by(30, i => "{10 * (i + 1)}"))
    outfit = Outfit { mo: manager, ann: manager, bo: manager, scouts: id }
    wait_until_march(manager, 2)
    close_camp(manager, "20", 2, 2)
    take_offer(outfit, ask(outfit, nights: 29))
    expect outfit.trip().booking.route.longest_day() == 11
  })
}
