// These tests break each rule in `State.rules` on purpose. The mutations never do, so nothing else
// would notice if a rule were weakened or removed.

import ../share/booking { Request, Route }

const top = Place { name: "Top", mile: 0 }
const bottom = Place { name: "Bottom", mile: 20 }
const test_river = River { name: "Test", put_in: top, take_out: bottom, time_zone: "UTC" }
const cedar = Camp { name: "Cedar", mile: 10, capacity: 12 }

fn march(day: Int) -> Date { Date.of(2027, 3, day) else never }

// A trip that spends one night at Cedar.
fn overnight(leader_id: Str, day: Int, people: People = 12) -> Trip {
  request = Request { launch: march(day), people, nights: 1, daily_limit: 15 }
  stops: List<Stop> = [Stop { camp_id: "cedar", name: "Cedar", mile: 10 }]
  route = Route { put_in: top, stops, take_out: bottom }
  Trip { name: "Overnight", leader_id, booking: Booking { request, route } }
}

// It's March 10. Ann has a trip that launched yesterday, one that launches today, and one that
// she has canceled.
fn sample_state() -> State {
  var sample = State {}
  sample.river = test_river
  sample.camps.insert("cedar", cedar)
  sample.closures.insert(("cedar", "fire"), Closure {
    first: march(15),
    last: march(16),
    reason: "Fire",
  })

  sample.trips.insert("yesterday's", overnight("ann", 9))
  sample.trips.insert("today's", overnight("ann", 10))
  sample.trips.insert("canceled", canceled(overnight("ann", 25)))
  sample
}

// Returns the rule that this edit breaks, or "" if it's allowed. Meg is the only manager.
fn broken_by(user_id: Str, make_edit: fn(edit State)) -> Text {
  broken_in(sample_state(), user_id, make_edit)
}

fn broken_in(before: State, user_id: Str, make_edit: fn(edit State)) -> Text {
  role = if user_id == "meg" { Role.manager } else { Role.leader }
  var after = copy before, tx = saved_state.fake_tx(user_id, march(10).start_of_day(), role.rank())
  make_edit(edit after)
  saved_state.run_rules(before, after, edit tx)
  if tx.broken_rule is some(rule) { "{rule.text()}" } else { "" }
}

test "only a manager can set someone else's name" {
  expect broken_by(each("ann", "meg"), db => db.names.put("ann", "Ann")) == ""
  expect broken_by("bo", db => db.names.put("ann", "Ann")).contains("someone else's name")
}

test "an invitation's sender is the manager or admin who sent it or set its role" {
  expect broken_by("meg", db => db.senders.put("zed", "meg")) == ""
  expect broken_by(each("ann", "meg"), db => db.senders.put("zed", "ann")).contains("sender")
}

// Whether the rules let someone accept an invitation from a sender whose account is now like this.
fn lets_in(invitee: Role, sender: Role, is_disabled: Bool = false) -> Bool {
  var tx = saved_state.fake_tx("", march(10).start_of_day())
  (eve, zed) = (add_member(edit tx, "eve", sender), add_member(edit tx, "zed", invitee))
  if is_disabled {
    members.disable(edit tx, eve, members.allowed_by_app(), database)
  }

  var before = State {}
  before.senders.insert(zed, eve)
  saved_state.act_as(edit tx, zed)
  saved_state.run_rules(before, State {}, edit tx)
  tx.broken_rule is none
}

fn add_member(edit tx: Tx, name: Str, role: Role) -> Text {
  member = members.add_account(edit tx, "{name}@example.com", members.no_password(), database)
  members.set_role(edit tx, member.id, role.rank(), members.allowed_by_app(), database)
  copy member.id
}

test "nobody gets in by an invitation that its sender couldn't send now" {
  expect lets_in(each(Role.all), sender: :admin) and lets_in(:leader, sender: :manager)
  expect not lets_in(each(Role.manager, Role.admin), sender: :manager)
  expect not lets_in(each(Role.all), sender: :leader)
  expect not lets_in(:leader, sender: :admin, is_disabled: true)
}

test "only a manager can change the river" {
  expect broken_by("meg", db => db.camps.put("new", cedar)) == ""
  expect broken_by("ann", db => db.camps.put("new", cedar)).contains("change the river")
  expect broken_by("ann", db => db.camps.remove("cedar")).contains("change the river")
  expect broken_by("ann", db => db.closures.remove(("cedar", "fire"))).contains("change the river")
  expect broken_by("ann", db => db.river = River { ..test_river, name: "Mine" })
    .contains("change the river")
}

test "nobody reserves in someone else's name" {
  expect broken_by("bo", db => db.trips.put("new", overnight("bo", 20))) == ""
  expect broken_by(each("bo", "meg"), db => db.trips.put("new", overnight("ann", 20)))
    .contains("someone else's name")
}

test "a trip keeps its leader" {
  expect broken_by("meg", db => db.trips.put("today's", overnight("meg", 10)))
    .contains("keeps its leader")
}

test "a trip runs the whole river, by listed camps that hold its group" {
  expect broken_by("bo", db => db.trips.put("new", overnight("bo", 20, people: 13)))
    .contains("listed camps")

  Booking { request, route } = overnight("bo", 20).booking
  wrong_routes = [
    Route { ..route, put_in: Place { name: "Top", mile: 1 } },
    Route { ..route, take_out: Place { name: "Bottom", mile: 19 } },
    Route { ..route, stops: [Stop { camp_id: "cedar", name: "Cedar", mile: 11 }] },
    Route { ..route, stops: [Stop { camp_id: "unlisted", name: "Cedar", mile: 10 }] },
  ]

  for wrong in wrong_routes {
    trip = Trip { name: "Wrong", leader_id: "bo", booking: Booking { request, route: wrong } }
    expect broken_by("bo", db => db.trips.put("new", trip)).contains("listed camps")
  }
}

test "nobody reserves a launch date that has passed" {
  expect broken_by("bo", db => db.trips.put("new", overnight("bo", 8))).contains("has passed")
}

test "the store itself won't put two trips in one camp on one night" {
  trips = sample_state().trips
  expect trips.has_conflict("new", overnight("bo", 10))
  expect not trips.has_conflict("new", overnight("bo", 11))
  expect not trips.has_conflict("new", Trip { ..overnight("bo", 10), canceled_by: "bo" })
}

test "a reserved camp isn't removed, moved or made too small" {
  expect broken_by("meg", db => db.camps.put("cedar", Camp { ..cedar, name: "Cedar Flat" })) == ""
  expect broken_by("meg", db => db.camps.remove("cedar")).contains("a reserved camp")
  for edited in [Camp { ..cedar, mile: 11 }, Camp { ..cedar, capacity: 11 }] {
    expect broken_by("meg", db => db.camps.put("cedar", edited)).contains("a reserved camp")
  }
}

test "the put-in and take-out don't move while there are trips" {
  longer = River { ..test_river, take_out: Place { name: "Bottom", mile: 30 } }
  expect broken_by("meg", db => db.river = longer).contains("don't move")
  expect broken_by("meg", db => db.river = none).contains("don't move")
}

test "nor do they move in a change of time zone that puts a trip back on the river" {
  var before = State {}
  before.river = test_river
  before.trips.insert("just off", overnight("ann", 8))
  for (time_zone, is_allowed) in [("Europe/Berlin", true), ("America/Denver", false)] {
    var after = copy before
    var tx = saved_state.fake_tx("meg", march(10).start_of_day(), Role.manager.rank())
    after.river = River { ..test_river, take_out: Place { name: "Bottom", mile: 30 }, time_zone }
    saved_state.run_rules(before, after, edit tx)
    expect (tx.broken_rule is none) == is_allowed
  }
}

test "today's date doesn't change while a trip is on the river, or would be if it were restored" {
  is_canceled = each(false, true)

  // It's noon on March 10 in UTC, and already March 11 in Auckland. Each trip has one night.
  for (day, is_allowed) in [(8, true), (9, false), (10, false), (11, false), (12, true)] {
    var in_utc = State {}
    in_utc.river = test_river
    trip = overnight("ann", day)
    in_utc.trips.insert("trip", if is_canceled { canceled(trip) } else { trip })
    var in_auckland = copy in_utc
    in_auckland.river = River { ..test_river, time_zone: "Pacific/Auckland" }
    for (before, after) in [(copy in_utc, copy in_auckland), (in_auckland, in_utc)] {
      var tx = saved_state.fake_tx("meg", march(10).start_of_day() + 12h, Role.manager.rank())
      saved_state.run_rules(before, after, edit tx)
      expect (tx.broken_rule is none) == is_allowed
    }
  }
}

fn canceled(trip: Trip) -> Trip { Trip { ..trip, canceled_by: "ann" } }

test "only its leader or a manager can change a trip" {
  cancel_it = canceled(overnight("ann", 10))
  expect broken_by(each("ann", "meg"), db => db.trips.put("today's", cancel_it)) == ""
  expect broken_by("bo", db => db.trips.put("today's", cancel_it)).contains("only its leader")
  expect broken_by("bo", db => db.trips.put("today's", overnight("bo", 10)))
    .contains("only its leader")
}

test "a trip that has launched or been canceled stays as it was" {
  (moved, cancel_it) = (overnight("ann", 20), canceled(overnight("ann", 9)))
  expect broken_by("ann", db => db.trips.put("today's", moved)) == ""
  expect broken_by("meg", db => db.trips.put("yesterday's", moved)).contains("stays as it was")
  expect broken_by("meg", db => db.trips.put("yesterday's", cancel_it)) == ""
  expect broken_by("ann", db => db.trips.put("yesterday's", cancel_it)).contains("stays as it was")
  expect broken_by("ann", db => db.trips.put("canceled", canceled(moved)))
    .contains("stays as it was")
  expect broken_by("meg", db => db.trips.remove("today's")).contains("stays as it was")
}

// Returns the rule that's broken by restoring a trip of Ann's that launches on this day.
fn broken_by_restoring(user_id: Str, day: Int, set_up: fn(edit State)) -> Text {
  var before = sample_state()
  before.trips.remove("yesterday's")
  before.trips.remove("today's")
  before.trips.put("canceled", canceled(overnight("ann", day)))
  set_up(edit before)
  broken_in(before, user_id, db => db.trips.put("canceled", overnight("ann", day)))
}

test "its leader restores a trip through launch day, and a manager through take-out day" {
  expect broken_by_restoring(each("ann", "meg"), each(10, 25), _ => {}) == ""
  expect broken_by_restoring("bo", 25, _ => {}).contains("only its leader")
  expect broken_by_restoring("meg", 9, _ => {}) == ""
  expect broken_by_restoring("ann", 9, _ => {}).contains("stays as it was")
  expect broken_by_restoring("meg", 8, _ => {}).contains("stays as it was")
}

test "a restored trip is as it was" {
  for wrong in [overnight("ann", 20), Trip { ..overnight("ann", 25), name: "Another" }] {
    expect broken_by("meg", db => db.trips.put("canceled", wrong)).contains("stays as it was")
  }
}

test "a trip is only restored to the river that it had, and to camps that fit and are open" {
  for edited in [Camp { ..cedar, mile: 11 }, Camp { ..cedar, capacity: 11 }] {
    expect broken_by_restoring("meg", 10, db => db.camps.put("cedar", edited))
      .contains("listed camps")
  }

  longer = River { ..test_river, take_out: Place { name: "Bottom", mile: 30 } }
  expect broken_by_restoring("meg", 9, db => db.river = longer).contains("whole river")
  expect broken_by_restoring("meg", 10, db => db.camps.remove("cedar")).contains("listed camps")
  expect broken_by_restoring("meg", 9, db => db.camps.remove("cedar")) == ""
  expect broken_by_restoring("meg", 15, _ => {}).contains("closed")
}

test "nobody reserves a camp that's closed" {
  expect broken_by("meg", db => db.trips.put("new", overnight("meg", each(15, 16))))
    .contains("closed")
  expect broken_by("meg", db => db.trips.put("new", overnight("meg", each(14, 17)))) == ""
}

test "only a trip's leader or a manager writes its notes" {
  (anns, bos) = (Private("ann", Notes { text: "Bees" }), Private("bo", Notes { text: "Bees" }))
  expect broken_by(each("ann", "meg"), db => db.notes.put("today's", anns)) == ""
  expect broken_by("bo", db => db.notes.put("today's", anns)).contains("notes")
  expect broken_by(each("bo", "meg"), db => db.notes.put("today's", bos)).contains("notes")
}

// Ann's trip from yesterday, with a night at this camp tonight and Meg's record of that.
fn rerouted(camp_id: Str = "elm") -> Trip {
  was = overnight("ann", 9)
  Booking { request, route } = was.booking
  booking = Booking {
    request: Request { ..request, nights: 2 },
    route: Route { ..route, stops: route.stops + [Stop { camp_id, name: "Elm", mile: 15 }] },
  }

  made = changes.between(was.booking, booking)
  record = Reroute { manager_id: "meg", manager: "Meg", date: march(10), changes: made }
  Trip { ..was, booking, reroutes: [record] }
}

const elm = Camp { name: "Elm", mile: 15, capacity: 12 }

// Returns the rule that's broken by saving this in place of Ann's trip from yesterday.
fn broken_by_saving(user_id: Str, trip: Trip, set_up: fn(edit State)) -> Text {
  var before = sample_state()
  before.camps.insert("elm", elm)
  set_up(edit before)
  broken_in(before, user_id, db => db.trips.put("yesterday's", trip))
}

test "only a manager reroutes, and not a night that has passed, the launch or the group" {
  good = rerouted()
  expect broken_by_saving("meg", good, _ => {}) == ""
  expect broken_by_saving("ann", good, _ => {}).contains("stays as it was")

  Booking { request, route } = good.booking
  (cedar_stop, elm_stop) = (route.stops[0], route.stops[1])
  for booking in [
    Booking { request: Request { ..request, people: 11 }, route },
    Booking { request: Request { ..request, launch: march(11) }, route },
    Booking {
      request,
      route: Route { ..route, stops: [Stop { ..cedar_stop, mile: 9 }, elm_stop] },
    },
    Booking {
      request: Request { ..request, nights: 1 },
      route: Route { ..route, stops: [elm_stop] },
    },
  ] {
    expect broken_by_saving("meg", Trip { ..good, booking }, _ => {}).contains("stays as it was")
  }
}

test "a reroute's camps have to be listed, big enough, open and new to it, from tonight on" {
  (good, fire) = (rerouted(), Closure { first: march(9), last: march(10), reason: "Fire" })
  expect broken_by_saving("meg", good, db => db.camps.remove("cedar")) == ""
  expect broken_by_saving("meg", good, db => db.closures.put(("cedar", "new"), fire)) == ""
  expect broken_by_saving("meg", good, db => db.camps.remove("elm")).contains("listed camps")
  expect broken_by_saving("meg", good, db => db.camps.put("elm", Camp { ..elm, capacity: 11 }))
    .contains("listed camps")
  expect broken_by_saving("meg", good, db => db.closures.put(("elm", "new"), fire))
    .contains("closed")
  expect broken_by_saving("meg", rerouted("cedar"), db => db.camps.put("cedar", elm))
    .contains("never stays again")
}

test "nor is a trip restored to stay again where it has slept" {
  var before = sample_state()
  before.camps.put("cedar", elm)
  before.trips.remove("today's")
  before.trips.put("yesterday's", canceled(rerouted("cedar")))
  expect broken_in(before, "meg", db => db.trips.put("yesterday's", rerouted("cedar")))
    .contains("never stays again")
}

test "each reroute adds its record, and nothing else touches those" {
  good = rerouted()
  record = good.reroutes[0]
  wrong_lists: List<List<Reroute>> = [
    [],
    [record, record],
    [Reroute { ..record, manager_id: "ann" }],
    [Reroute { ..record, date: march(9) }],
  ]

  for reroutes in wrong_lists {
    wrong = Trip { ..good, reroutes }
    expect broken_by_saving("meg", wrong, _ => {}).contains("record")
    expect broken_by_saving("meg", wrong, db => db.trips.put("yesterday's", good))
      .contains("record")
  }

  made_up = Trip { ..overnight("meg", 20), reroutes: [record] }
  expect broken_by("meg", db => db.trips.put("new", made_up)).contains("record")
}
