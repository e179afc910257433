// Reserving, by calls that don't go through the page.
import calls { Edit, Seen }
import tasks
import server/scenarios { anonymous, kill, start, wait }
import ../share/measures { Place }
import ./camps { Camp }
import ./main { play }
import ./test_calls { camp_named, march, trip_names }
import ./test_outfit { booking_at, open_outfit, reserve }
import ./test_people { invited }
import ./trips

with scenarios

test "if one camp of a chain is taken, none of the chain is saved" {
  play(() => {
    (_, ann, bo) = (open_outfit(), invited("ann"), invited("bo"))
    _ = reserve(ann, "First", 10, ["Birch", "Elm"])
    expect reserve(bo, "Second", 10, ["Cedar", "Elm"]) fails e
      and e.message == "Elm was just taken for Mar 11 by “First”. Nothing was saved."
    _ = reserve(bo, "Third", 10, ["Cedar", "Fir"])
    expect trip_names(bo) == ["First", "Third"]
  })
}

test "a camp is taken for one night, whichever night of a trip that is" {
  play(() => {
    (_, ann) = (open_outfit(), invited("ann"))
    _ = reserve(ann, "First", 10, ["Birch", "Elm"])
    expect reserve(ann, "Same night", 11, ["Elm"]) fails e and e.message.contains("just taken")
    _ = reserve(ann, "Night before", 10, ["Elm"])
    _ = reserve(ann, "Night after", 12, ["Elm"])
  })
}

test "four leaders race for chains that share one camp, and exactly one wins" {
  play(() => {
    manager = open_outfit()
    leaders = ["ann", "bo", "cy", "di"].map(name => invited(name))
    offers = ["Alder", "Birch", "Cedar", "Dogwood"].map(it => booking_at(manager, 10, [it, "Elm"]))
    simulate(only: [], () => {
      replies = tasks.map_index(4, i => {
        leaders[i].post_call(Server.trips.reserve(Seen.of(offers[i]), "Racer"))
      })

      expect replies.count(reply => reply.status() == 200) == 1
      expect trip_names(manager) == ["Racer"]
    })
  })
}

test "a trip is saved once and keeps its camps, even if the server crashes" {
  play(() => {
    (_, ann) = (open_outfit(), invited("ann"))
    reserving = Server.trips.reserve(Seen.of(booking_at(ann, 10, ["Birch", "Elm"])), "Once")
    same_call = ann.with_header("idempotency-key", "first")
    _ = simulate(() => same_call.post_call(reserving))
    _ = same_call.send(reserving)
    kill()
    start([])
    expect trip_names(ann) == ["Once"]
    expect reserve(ann, "Twice", 11, ["Elm"]) fails e and e.message.contains("just taken")
  })
}

test "a group fits a camp that holds exactly that many, and no smaller one" {
  play(() => {
    manager = open_outfit()
    expect reserve(manager, "Eleven", 10, ["Birch"], people: 11) fails e
      and e.message == "Birch doesn't hold 11 people. Nothing was saved."
    _ = reserve(manager, "Ten", 10, ["Birch"], people: 10)
  })
}

test "a trip can launch today, but not yesterday or years from now" {
  play(() => {
    manager = open_outfit()
    wait(24h)
    expect reserve(manager, "Late", 1, ["Cedar"]) fails e
      and e.message == "That launch date has passed."
    _ = reserve(manager, "Today", 2, ["Cedar"])
  })

  expect launch_problem(Date { year: 2030, month: 2, day: 28 }, march(1)) is none
  expect launch_problem(Date { year: 2030, month: 3, day: 1 }, march(1)) is not none
}

test "an offer isn't accepted once one of its camps has been moved or removed" {
  play(() => {
    manager = open_outfit()
    reserving = Server.trips.reserve(Seen.of(booking_at(manager, 10, ["Cedar"])), "Stale")
    cedar = camp_named(manager, "Cedar")
    moved = Camp { ..cedar.camp, mile: 2 }
    _ = manager.send(Server.camps.update(cedar.id, Edit.of(cedar.camp, moved)))
    expect manager.send(reserving) fails e and e.message.contains("have just been edited")
    manager.send(Server.camps.remove(Seen.of(camp_named(manager, "Cedar"))))
    expect manager.send(reserving) fails e and e.message.contains("Cedar is no longer a camp.")
  })
}

test "a caller can't shorten a day by making up the take-out's mile" {
  play(() => {
    manager = open_outfit()
    Booking { request, route } = booking_at(manager, 10, ["Cedar"])
    made_up = Route { ..route, take_out: Place { name: "Low Ferry", mile: 20 } }
    reserving = Server.trips.reserve(Seen.of(Booking { request, route: made_up }), "Cheat")
    expect manager.send(reserving) fails e and e.message.contains("have just been edited")
  })
}

test "a stranger can't reserve a trip or see one" {
  play(() => {
    reserving = Server.trips.reserve(Seen.of(booking_at(open_outfit(), 10, ["Cedar"])), "Mine")
    expect anonymous().send(reserving) fails e and e.kind is :signed_out
    expect anonymous().send(Server.trips.list(false)) fails e and e.kind is :signed_out
  })
}

test "when a camp is removed just as it's being reserved, exactly one of the two happens" {
  play(() => {
    (manager, ann) = (open_outfit(), invited("ann"))
    reserving = Server.trips.reserve(Seen.of(booking_at(ann, 10, ["Cedar"])), "Scouts")
    removing = Server.camps.remove(Seen.of(camp_named(manager, "Cedar")))
    simulate(only: [], () => {
      replies = tasks.map_index(2, i => {
        if i == 0 { ann.post_call(reserving) } else { manager.post_call(removing) }
      })

      expect replies.count(reply => reply.status() == 400) == 1
      is_listed = ann.send(Server.camps.list()).any(it => it.camp.name == "Cedar")
      expect is_listed == (trip_names(ann) == ["Scouts"])
    })
  })
}
