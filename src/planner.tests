// The camps are at miles 8, 13 (which holds 10), 16, 22, 27.5 and 33, and the take-out is at 40.
import calls { Seen }
import server/scenarios { TestClient }
import ./main { play }
import ./test_calls { march }
import ./test_outfit { open_outfit, reserve }
import ./trips

with scenarios

fn asking(day: Int, nights: Nights, people: People = 8, daily_limit: DailyLimit = 30) -> Inquiry {
  Inquiry { launch: march(day), people, nights, daily_limit }
}

fn outcome_of(leader: TestClient, inquiry: Inquiry) -> Outcome {
  leader.send(Server.planner.plan(inquiry))?.outcome else never
}

fn offered(leader: TestClient, inquiry: Inquiry) -> Text {
  :offer(booking) = outcome_of(leader, inquiry) else return "no offer"
  "{booking.route.stops.map(stop => Text(stop.name)).join(", ")}: {booking.route.longest_day()}"
}

test "the offer is the gentlest chain of camps that hold the group" {
  play(() => {
    manager = open_outfit()
    expect offered(manager, asking(10, nights: 2, people: 10)) == "Birch, Elm: 14.5"
    expect offered(manager, asking(10, nights: 2, people: 11)) == "Cedar, Elm: 16.0"
  })
}

test "the offer goes round a camp that's taken, but only on that night" {
  play(() => {
    manager = open_outfit()
    _ = reserve(manager, "Scouts", 11, ["Elm"])
    expect offered(manager, asking(10, nights: 2)) == "Cedar, Fir: 17.0"
    expect offered(manager, asking(11, nights: 2)) == "Birch, Elm: 14.5"
  })
}

test "a limit that's too low is answered with the least that would do" {
  play(() => {
    manager = open_outfit()
    expect outcome_of(manager, asking(10, nights: 2, daily_limit: 14.4)) == :too_far(14.5)
    expect offered(manager, asking(10, nights: 2, daily_limit: 14.5)) == "Birch, Elm: 14.5"
  })
}

test "a request that has no chain is told why" {
  play(() => {
    manager = open_outfit()
    expect outcome_of(manager, asking(10, nights: 2, people: 21)) == :full_night(march(10))
    expect outcome_of(manager, asking(10, nights: 7)) == :no_chain
    long_ago = Inquiry { ..asking(10, nights: 2), launch: Date { year: 2000, month: 1, day: 1 } }
    expect outcome_of(manager, long_ago) == :bad_launch("That launch date has passed.")
    far_off = Inquiry { ..asking(10, nights: 30), launch: Date { year: 2999, month: 12, day: 31 } }
    expect outcome_of(manager, far_off) is :bad_launch(_)
  })
}

test "the week shows the longest day for each nearby launch, from today on" {
  play(() => {
    manager = open_outfit()
    _ = reserve(manager, "Scouts", 4, ["Elm"])
    week = manager.send(Server.planner.plan(asking(2, nights: 2)))?.week else []
    expect week.map(it => "{it.launch.day}: {it.longest_day else 0}")
      == ["1: 14.5", "2: 14.5", "3: 17.0", "4: 14.5", "5: 14.5", "6: 14.5", "7: 14.5"]
  })
}

test "every offer can be reserved, until the river is full, and no night is given twice" {
  play(() => {
    manager = open_outfit()
    var nights_given = Set<(Text, Date)>()
    for round in 0..24 {
      inquiry = asking(10 + round % 3, nights: 1 + round % 4, people: 8 + round % 5)
      :offer(booking) = outcome_of(manager, inquiry) else continue
      _ = manager.send(Server.trips.reserve(Seen.of(booking), "Trip {round}"))
      for index, stop in booking.route.stops {
        night = (Text(stop.camp_id), march(10 + round % 3 + index))
        expect not nights_given.has(night)
        nights_given.add(night)
      }
    }

    expect nights_given.size >= 15
    expect outcome_of(manager, asking(11, nights: 1, people: 11)) == :full_night(march(11))
  })
}
