// The planner against trying every chain, on made-up rivers. This covers what its claims leave out:
// that it doesn't panic, how it settles ties, and which camps it lists as swaps. The model counts
// in plain days and miles, and calls none of the planner's helpers.
import random
import time { Date }
import server/backend
import ../share/booking { Booking, Request, Route, Stop }
import ../share/measures { Miles, Place }
import ./planner { Inquiry, RerouteInquiry }
import ./search { Outcome }
import ./state { Camp, Closure, River, State, Trip }

const length = 20
const put_in = Place { name: "Top", mile: 0 }
const take_out = Place { name: "Bottom", mile: Miles(length) }

// The ten days run over a leap day and the end of a month.
fn date_of(day: Int) -> Date {
  (if day < 5 { Date.of(2028, 2, 25 + day) } else { Date.of(2028, 3, day - 4) }) else never
}

data Spot { id: Text, mile: Int, capacity: Int }

// A camp that can't be had on a day. A closure has no trip.
data Hold { camp_id: Text, day: Int, trip_id: Text? }

data Book { db: State = State {}, spots: List<Spot> = [], holds: List<Hold> = [] }

// Its camps are in no order, and some share a mile.
fn made_up_book(edit rng: random.Rng) -> Book {
  var book = Book {}
  book.db.river = River { name: "Test", put_in, take_out, time_zone: "UTC" }
  for i in 0..rng.below(9) {
    spot = Spot { id: "camp{i}", mile: rng.below(length - 1) + 1, capacity: rng.below(4) + 1 }
    book.db.camps.insert(spot.id, Camp {
      name: spot.id,
      mile: Miles(spot.mile),
      capacity: spot.capacity,
    })

    book.spots.push(spot)
    if rng.below(3) == 0 {
      book.close(spot.id, first: rng.below(6), nights: rng.below(3) + 1)
    }
  }

  for i in 0..4 {
    chains = every_chain(List.filled(rng.below(3) + 1, copy book.spots))
    if chains.is_empty() { continue }
    book.add_trip("trip{i}", rng.below(5), chains[rng.below(chains.size)], rng.below(4) == 0)
  }

  book
}

fn Book.close(edit self, camp_id: Str, first: Int = 0, nights: Int = 1) {
  closure = Closure { first: date_of(first), last: date_of(first + nights - 1), reason: "Fire" }
  @db.closures.insert((camp_id, "fire"), closure)
  for day in first..first + nights { @holds.push(Hold { camp_id, day, trip_id: none }) }
}

fn Book.add_trip(edit self, id: Str, launch: Int, chain: [Spot], is_canceled: Bool) {
  holds =
    List.filled_by(chain.size, i => Hold { camp_id: chain[i].id, day: launch + i, trip_id: id })
  if holds.any(new => @holds.any(it => it.camp_id == new.camp_id and it.day == new.day)) { return }
  if not is_canceled { @holds += holds }

  request = Request { launch: date_of(launch), people: 1, nights: chain.size, daily_limit: 20 }
  stops = chain.map(it => Stop { camp_id: it.id, name: it.id, mile: Miles(it.mile) })
  booking = Booking { request, route: Route { put_in, stops, take_out } }
  canceled_by: Text? = if is_canceled { "ann" } else { none }
  @db.trips.insert(id, Trip { name: id, leader_id: "ann", booking, canceled_by })
}

// Every way to take one of each night's camps, going downstream.
fn every_chain(nights: [List<Spot>], start: Int = 0) -> List<List<Spot>> {
  var chains: List<List<Spot>> = [[]]
  for spots in nights {
    chains = chains.flat_map(chain => {
      spots.filter(it => it.mile > (chain.last()?.mile else start)).map(it => chain + [copy it])
    })
  }

  chains
}

// The longest day, the sum of the days' squares, and the room in the camps.
fn score(chain: [Spot], start: Int = 0) -> (Int, Int, Int) {
  miles = [start] + chain.map(it => it.mile) + [length]
  days = List.filled_by(chain.size + 1, i => miles[i + 1] - miles[i])
  (days.max() else never, days.sum(it => it * it), chain.sum(it => it.capacity))
}

fn Book.chains_for(self, inquiry: Inquiry, launch: Int, picks: [Text]) -> List<List<Spot>> {
  every_chain(List.filled_by(inquiry.nights, night => @spots.filter(spot => {
    is_held = @holds.any(it => {
      it.camp_id == spot.id
        and it.day == launch + night
        and (it.trip_id is none or it.trip_id != inquiry.trip_id)
    })

    spot.capacity >= inquiry.people
      and not is_held
      and (picks[night] == "" or picks[night] == spot.id)
  })))
}

// Why there's no offer, given the least limits with the picks and without them, if every night has
// a camp that could be had.
fn reason_for(picked: Int?, unpicked: Int?) -> Outcome {
  least = unpicked else return :no_chain
  if picked == least { return :too_far(Miles(least)) }
  :picks_in_the_way(picked.map(it => Miles(it)), Miles(least))
}

fn compare_one_plan(book: Book, edit rng: random.Rng) {
  (launch, limit, own) = (rng.below(4), rng.below(14) + 6, "trip{rng.below(6)}")
  inquiry = Inquiry {
    launch: date_of(launch),
    people: rng.below(3) + 1,
    nights: rng.below(3) + 1,
    daily_limit: Miles(limit),
    trip_id: if book.db.trips.get(own) is some(it) and it.canceled_by is none { own } else { none },
    picks: List.filled_by(4, _ => if rng.below(5) == 0 { "camp{rng.below(6)}" } else { "" }),
  }

  plan =
    planner.plan(backend.fake_user("ann"), book.db, date_of(0).start_of_day(), inquiry) else never
  chains = book.chains_for(inquiry, launch, inquiry.picks)
  best = chains.map(chain => score(chain)).min()
  match plan.outcome {
    :offer(booking) => {
      ids = booking.route.stops.map(stop => copy stop.camp_id)
      expect chains.first_where(chain => chain.map(it => copy it.id) == ids).map(it => score(it))
        == (best else never)
    }
    :too_far(_) | :no_chain | :picks_in_the_way(_, _) => {
      unpicked = book.chains_for(inquiry, launch, List.filled(4, "")).map(it => score(it).0).min()
      expect best is none or (best else never).0 > limit
      expect plan.outcome == reason_for(best?.0, unpicked)
    }
    :full_night(_) | :pick_not_free(_) => expect best is none
    :bad_launch(_) | :too_many_nights => panic("the launch and the nights are allowed")
  }

  expect plan.week.size == 7
  for day, other in plan.week {
    expect other.launch == date_of(day)
    expect other.longest_day
      == book.chains_for(inquiry, day, inquiry.picks).map(it => Miles(score(it).0)).min()
  }

  expect plan.swaps.size == inquiry.nights
  for night, swaps in plan.swaps {
    var picks = copy inquiry.picks
    picks[night] = ""
    workable = book.chains_for(inquiry, launch, picks).filter(chain => score(chain).0 <= limit)
    expect swaps.map(it => copy it.camp_id).sorted()
      == book.spots.map(it => copy it.id).filter(id => workable.any(chain => chain[night].id == id))
  }
}

test "the planner answers as trying every chain would" (seed: u32) {
  var rng = random.new(seed)
  book = made_up_book(edit rng)
  for _ in 0..5 { compare_one_plan(book, edit rng) }
}

// Since the trip slept at this camp, it may have been moved, shrunk or removed.
fn Book.meddle_with(edit self, id: Str, edit rng: random.Rng) {
  if rng.below(2) == 0 { return }
  @spots.retain(it => it.id != id)
  @db.camps.remove(id)
  if rng.below(3) == 0 { return }
  spot = Spot { id, mile: rng.below(length - 1) + 1, capacity: rng.below(4) + 1 }
  @db.camps.insert(id, Camp { name: id, mile: Miles(spot.mile), capacity: spot.capacity })
  @spots.push(spot)
}

// The ways to go on for a trip of one person, which has slept at these camps before `today`.
fn Book.ways_on(self, id: Str, slept: [Spot], today: Int, picks: [Text]) -> List<List<Spot>> {
  nights = List.filled_by(picks.size, night => @spots.filter(spot => {
    not slept.any(it => it.id == spot.id)
      and not @holds.any(
        it => it.camp_id == spot.id and it.day == today + night and it.trip_id != id
      )
      and (picks[night] == "" or picks[night] == spot.id)
  }))

  every_chain(nights, start: slept[slept.size - 1].mile)
}

fn compare_one_reroute(take book: Book, id: Str, trip: Trip, edit rng: random.Rng) {
  booking = trip.booking
  slept = booking.route.stops[..rng.below(booking.request.nights) + 1].map(it => Spot {
    id: it.camp_id,
    mile: it.mile.units / 10,
    capacity: 1,
  })

  for spot in slept { book.meddle_with(spot.id, edit rng) }
  today = time.days_between(date_of(0), booking.request.launch) + slept.size
  (nights, limit, start) = (rng.below(4), rng.below(14) + 4, slept[slept.size - 1].mile)
  all_picks = List.filled_by(7, _ => if rng.below(6) == 0 { "camp{rng.below(6)}" } else { "" })
  picks = all_picks[slept.size..slept.size + nights]

  inquiry = RerouteInquiry { trip_id: id, nights, daily_limit: Miles(limit), picks: all_picks }
  plan = planner.plan_reroute(book.db, backend.fake_user("meg"), date_of(today), trip, inquiry)
  chains = book.ways_on(id, slept, today, picks)
  best = chains.map(chain => score(chain, start)).min()
  least_limit = chains.map(chain => score(slept + chain).0).min()
  match plan.outcome {
    :offer(offered) => {
      expect least_limit is some(least) and least <= limit
      expect offered.route.stops[..slept.size] == booking.route.stops[..slept.size]
      ids = offered.route.stops[slept.size..].map(stop => copy stop.camp_id)
      expect chains
          .first_where(chain => chain.map(it => copy it.id) == ids)
          .map(it => score(it, start))
        == (best else never)
    }
    :too_far(_) | :no_chain | :picks_in_the_way(_, _) => {
      unpicked = book.ways_on(id, slept, today, List.filled(nights, ""))
      expect least_limit is none or (least_limit else never) > limit
      expect plan.outcome == reason_for(least_limit, unpicked.map(it => score(slept + it).0).min())
    }
    :full_night(_) | :pick_not_free(_) => expect best is none
    :bad_launch(_) | :too_many_nights => panic("the launch and the nights are allowed")
  }

  expect plan.swaps.size == nights
  for night, swaps in plan.swaps {
    var others = picks.list()
    others[night] = ""
    workable = book.ways_on(id, slept, today, others).filter(it => score(it, start).0 <= limit)
    expect swaps.map(it => copy it.camp_id).sorted()
      == book.spots
        .map(it => copy it.id)
        .filter(camp => workable.any(it => it[night].id == camp))
        .sorted()
  }
}

test "a reroute is answered as trying every chain would" (seed: u32) {
  var rng = random.new(seed)
  book = made_up_book(edit rng)
  for (id, trip) in book.db.kept_trips_from(date_of(0)) {
    for _ in 0..5 { compare_one_reroute(copy book, id, trip, edit rng) }
  }
}
