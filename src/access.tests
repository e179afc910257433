import calls { Edit, Seen }
import server/access_test { Customer }
import server/scenarios { TestClient, anonymous, wait }
import server/two_worlds
import ./account
import ./camps
import ./chart
import ./main { play }
import ./notes
import ./people
import ./planner
import ./river
import ./sample
import ./test_calls { close_camp, march, terms_of }
import ./test_outfit { booking_at, open_outfit, reserve, test_river }
import ./test_people { id_of, invited, signed_in }
import ./trips { RerouteOffer }

// This fails if a user can see or change what's another's, or use what's only for staff. It finds
// each export by itself. What the whole outfit is meant to see is listed as shared.
test "each route keeps users apart" with scenarios {
  set_time_limit(5m)
  access_test.run(play_on_the_river, set_up_users, [
    :shared("/_calls/account/join"),
    :shared("/_calls/reset/*"),
    :shared("/_calls/camps/list"),
    :shared("/_calls/camps/one"),
    :shared("/_calls/chart/*"),
    :shared("/_calls/closures/ahead"),
    :shared("/_calls/planner/plan"),
    :shared("/_calls/trips/at_camp"),
    :shared("/_calls/trips/list"),
    :shared("/_calls/trips/one"),
    :shared("/_calls/trips/with_closed_camps"),  // It's a part of the list, and empty for a leader.
    :shared_input("/_calls/trips/reserve", "offer"),  // A free chain is anyone's to take.
    :shared_reply("/_calls/trips/reserve"),  // A refusal names the trip that has the camp.
    :shared("/_calls/river/overview"),
  ])
}

// The test above lets a `:shared` route send anything. This one plays a scene twice, changing only
// a secret, and fails if any route then sends an outsider something different.
test "only staff can tell what a member's email address is" with scenarios {
  set_time_limit(5m)
  two_worlds.run(play_on_the_river, worlds => {
    (admin, bo) = (signed_in("admin"), invited("bo"))
    _ = worlds.secretly_either(
      owner: admin,
      outsiders: [bo, anonymous()],
      () => admin.post_call(Server.people.invite("Ann", "ann@example.com", :leader)),
      () => admin.post_call(Server.people.invite("Ann", "amy@example.com", :leader)),
    )

    try_what_needs_real_arguments(bo)
  })
}

test "another leader can't tell whether a trip has notes" with scenarios {
  set_time_limit(5m)
  two_worlds.run(play_on_the_river, worlds => {
    (ann, bo) = (invited("ann"), invited("bo"))
    id = reserve(ann, "Scouts", 10, ["Cedar"])
    _ = worlds.secretly(
      owner: ann,
      outsiders: [bo, anonymous()],
      () => ann.post_call(Server.notes.save(id, Edit.of("", "Sam is allergic to bees."))),
    )

    _ = bo.post_call(Server.notes.save(id, Edit.of("", "A guess")))
    try_what_needs_real_arguments(bo)
  })
}

// A `:shared` route is for the whole outfit, and not for the public. This finds each route by
// itself.
test "a stranger can't tell whether there's a river, a camp, a closure or a trip" with scenarios {
  set_time_limit(5m)

  // The stranger would try the members' real passwords there, which they're given with the scene.
  sign_in: List<Text> = ["POST /_calls/account/sign_in"]
  two_worlds.run(play, worlds => {
    (admin, ann) = (signed_in("admin"), invited("ann"))
    _ = worlds.secretly(owner: admin, outsiders: [anonymous()], () => {
      manager = open_outfit()
      close_camp(manager, "Elm", 10, 12)
      id = reserve(ann, "Scouts", 10, ["Cedar"])
      manager.post_call(Server.notes.save(id, Edit.of("", "Sam is allergic to bees.")))
    })
  }, except: sign_in)
}

test "a stranger can't join, and a leader who has been disabled sees no more" with scenarios {
  play_on_the_river(() => {
    joining = Server.account.join("Eve", "eve@example.com", "a-password", none)
    expect anonymous().send(joining) fails e and e.message == "You need an invitation to join."

    (admin, ann) = (signed_in("admin"), invited("ann"))
    id = reserve(ann, "Scouts", 10, ["Cedar"])
    _ = admin.send(Server.people.set_disabled(id_of(admin, "ann"), true))
    expect ann.send(Server.trips.one(id)) fails e and e.kind is :signed_out
    expect ann.send(Server.chart.between(none, 14)) fails e and e.kind is :signed_out
  })
}

// two_worlds can't make up a valid booking or camp, so the scenes send these calls themselves.
fn try_what_needs_real_arguments(leader: TestClient) {
  id = reserve(leader, "Own trip", 20, ["Cedar"])
  offer = Seen.of(booking_at(leader, 21, ["Cedar"]))
  for client in [anonymous(), copy leader] {
    _ = client.post_call(Server.notes.save(id, Edit.of("", "Own notes")))
    _ = client.post_call(Server.trips.rename(id, Edit.of("Own trip", "Renamed")))
    _ = client.post_call(Server.trips.change(terms_of(leader, id), offer))
    _ = client.post_call(Server.trips.reroute(to_fir(leader, id, launch: 20)))
    _ = client.post_call(Server.trips.cancel(terms_of(leader, id)))
    _ = client.post_call(Server.trips.restore(terms_of(leader, id)))
    _ = client.post_call(Server.trips.cancel(terms_of(leader, id)))
    _ = client.post_call(Server.trips.reserve(offer, "Another"))
    _ = client.post_call(Server.sample.load())
    _ = client.post_call(Server.camps.add(camps.Camp { name: "Gum", mile: 5, capacity: 8 }))
    _ = client.post_call(Server.river.save(Edit.of(none, some(test_river))))
  }
}

// A reroute for the day after launch, of a trip that has slept at Cedar.
fn to_fir(client: TestClient, trip_id: Str, launch: Int) -> Seen<RerouteOffer> {
  booking = booking_at(client, launch, ["Cedar", "Fir"])
  Seen.of(RerouteOffer { trip_id, date: march(launch + 1), earlier_reroutes: 0, booking })
}

const only_for_managers: List<Text> = [
  "/_calls/planner/reroute",
  "/_calls/trips/reroute",
  "/_calls/people/*",
  "/_calls/sample/*",
  "/_calls/closures/* except /_calls/closures/ahead",
  "/_calls/camps/* except /_calls/camps/list /_calls/camps/one",
  "/_calls/river/* except /_calls/river/overview",
]

// List what a lower role may use after `except`, so that a route that's added later is refused too.
const only_for_admins = """
  /_calls/people/* except /_calls/people/list /_calls/people/invite /_calls/people/withdraw
  /_calls/people/set_disabled
  """

fn play_on_the_river(scene: fn()) {
  play(() => {
    _ = open_outfit()
    scene()
  })
}

// This is called for each of two users, on one server. If the test can't make an export work, it
// prints a line to add here, and a release waits for that.
fn set_up_users(name: Str) -> Customer {
  (user, signed_out, admin) = (invited(name), invited("old-{name}"), signed_in("admin"))
  expect signed_out.post("/_calls/sign_out", "").status() == 204
  (clerk, leaver) = (invited("clerk-{name}", :manager), invited("left-{name}", :manager))
  leaver_id = id_of(admin, "left-{name}")
  day = if name == access_test.names[0] { 10 } else { 20 }
  trip = reserve(user, "Trip of {name}", day, ["Birch", "Elm"])
  _ = user.send(Server.notes.save(trip, Edit.of("", "Notes of {name}")))
  _ = reserve(leaver, "Trip of left-{name}", day + 2, ["Cedar"])
  spare = reserve(user, "Spare of {name}", day + 4, ["Cedar"])
  user.send(
    Server.trips.change(terms_of(user, spare), Seen.of(booking_at(user, day + 5, ["Cedar"])))
  )
  user.send(Server.trips.cancel(terms_of(user, spare)))
  user.send(Server.trips.restore(terms_of(user, spare)))
  _ = user.send(Server.trips.rename(spare, Edit.of("Spare of {name}", "Extra of {name}")))
  user.send(Server.trips.cancel(terms_of(user, spare)))
  launch = user.send(Server.river.overview()).today.day
  afloat = reserve(user, "Afloat with {name}", launch, ["Cedar", "Elm"])
  wait(24h)
  _ = clerk.send(Server.planner.reroute(planner.RerouteInquiry { trip_id: afloat }))
  clerk.send(Server.trips.reroute(to_fir(user, afloat, launch)))
  Customer {
    people: [user],
    staff: [copy admin, copy clerk],  // They may see every user's data.
    staff_only: only_for_managers,
    refused: [(signed_out, "/_calls/account/my_name"), (clerk, only_for_admins)],
    leavers: [(leaver, admin.new_call(Server.people.set_disabled(leaver_id, true)))],
  }
}
