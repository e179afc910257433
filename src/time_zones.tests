// Today's date on the river, and when a manager may change its time zone.
import calls { Seen }
import server/scenarios { wait }
import ../share/booking { Booking, Request }
import ./main { play }
import ./river { Settings }
import ./test_calls { cancel, march, save_river, terms_of, try_restore, try_zone }
import ./test_outfit { open_outfit, open_river, reserve, test_river, with_take_out }
import ./test_scouts { Outfit, open_sample, reserve_at, scouts_camps }
import ./trips

with scenarios

test "the date changes at midnight on the river, and not in UTC" {
  play(() => {
    manager = open_river()
    wait(21h)  // It's now 23:00 in Denver, and 06:00 on March 2 in UTC.
    expect "{manager.send(Server.river.overview()).today}" == "2027-03-01"
    wait(1h)
    expect "{manager.send(Server.river.overview()).today}" == "2027-03-02"
  })
}

test "the take-out can't be moved under a trip by correcting the time zone in the same save" {
  play(() => {
    manager = open_outfit()
    save_river(manager, Settings { ..test_river, time_zone: "UTC" })
    _ = reserve(manager, "Scouts", 1, ["Cedar"])
    wait(39h)  // It's now March 3 in UTC, but in Denver it's 17:00 on the trip's take-out day.
    expect save_river(manager, with_take_out(45)) fails e
      and e.message.starts_with("It's Mar 2 there, which would change the date for “Scouts”")
    wait(7h)
    save_river(manager, with_take_out(45))
  })
}

test "nor can it be moved in one save, and the time zone corrected in the next" {
  play(() => {
    manager = open_outfit()
    save_river(manager, Settings { ..test_river, time_zone: "UTC" })
    id = reserve(manager, "Scouts", 1, ["Cedar"])
    wait(39h)  // It's now March 3 in UTC, but in Denver it's 17:00 on the trip's take-out day.
    save_river(manager, Settings { ..with_take_out(45), time_zone: "UTC" })
    expect save_river(manager, with_take_out(45)) fails e and e.field == "time_zone"
    expect manager.send(Server.trips.one(id)).phase is :finished
    wait(7h)
    save_river(manager, with_take_out(45))
  })
}

test "a time zone that's a day ahead doesn't free the camp that a trip has tonight" {
  play(() => {
    manager = open_outfit()
    _ = reserve(manager, "Scouts", 1, ["Cedar"])
    wait(6h)  // It's now 08:00 on launch day in Denver, and March 2 in Auckland.
    expect save_river(manager, Settings { ..test_river, time_zone: "Pacific/Auckland" }) fails e
      and e.field == "time_zone"
  })
}

test "a time zone that's a day behind doesn't let a trip that has launched be changed" {
  play(() => {
    manager = open_outfit()
    id = reserve(manager, "Scouts", 1, ["Birch", "Elm"])
    wait(23h)  // It's now 01:00 on March 2 in Denver, and still March 1 in Honolulu.
    expect save_river(manager, Settings { ..test_river, time_zone: "Pacific/Honolulu" }) fails e
      and e.field == "time_zone"
    expect not manager.send(Server.trips.one(id)).may.has(:change)
  })
}

test "the time zone can change today's date if no trip is on the river on either date" {
  play(() => {
    manager = open_outfit()
    _ = reserve(manager, "Gone", 1, ["Cedar"])
    _ = reserve(manager, "To come", 5, ["Cedar"])
    manager.send(Server.trips.cancel(terms_of(manager, reserve(manager, "Off", 6, ["Cedar"]))))
    wait(54h)  // It's now 08:00 on March 3 in Denver, and March 4 in Auckland.
    for (time_zone, day) in [("Pacific/Auckland", 4), ("America/Denver", 3)] {
      save_river(manager, Settings { ..test_river, time_zone })
      expect manager.send(Server.river.overview()).today.day == day
    }
  })
}

test "a canceled trip stops a zone that would bring it back, but not a move of the take-out" {
  play(() => {
    manager = open_outfit()
    manager.send(Server.trips.cancel(terms_of(manager, reserve(manager, "Off", 1, ["Cedar"]))))
    save_river(manager, with_take_out(45))
    wait(47h)  // It's now 01:00 on March 3 in Denver, and still its take-out day in Honolulu.
    expect save_river(manager, Settings { ..test_river, time_zone: "Pacific/Honolulu" }) fails e
      and e.field == "time_zone"
      and e.message.contains("“Off”. That trip is canceled")
  })
}

test "a time zone doesn't give a canceled trip its launch day back" {
  play(() => {
    outfit = open_sample()
    Outfit { mo, ann, bo: _, scouts } = outfit
    wait(47h)  // It's now 01:00 on March 3 in Denver, and still March 2 in Honolulu.
    cancel(mo, scouts)
    expect try_zone(mo, "Pacific/Honolulu")
      == "It's Mar 2 there, which would change the date for “Scouts”. That trip is canceled, but could be restored. Try again at an hour when both zones have the same date."
    expect try_restore(ann, scouts)
      == "Its launch day has passed, so only a manager can restore this trip."

    wait(11h)
    expect try_zone(mo, "Pacific/Honolulu") == "Saved" and try_restore(mo, scouts) == "Saved"
    expect outfit.trip().phase is :on_the_river
  })
}

test "a canceled trip that's weeks off doesn't stand in a time zone's way" {
  play(() => {
    outfit = open_sample()
    Outfit { mo, ann, bo: _, scouts } = outfit
    Booking { request, route } = outfit.trip().booking
    launch = march(31).plus_days(10) else never
    in_april = Booking { request: Request { ..request, launch }, route }
    ann.send(Server.trips.change(terms_of(ann, scouts), Seen.of(in_april)))
    wait(47h)
    cancel(mo, scouts)
    expect try_zone(mo, "Pacific/Honolulu") == "Saved"
  })
}

test "of two trips in a time zone's way, the one that isn't canceled is named" {
  play(() => {
    Outfit { mo, ann, bo, scouts } = open_sample()
    cancel(ann, scouts)
    _ = reserve_at(bo, "Anglers", march(2), scouts_camps)
    wait(47h)  // It's now 01:00 on March 3 in Denver, and still March 2 in Honolulu.
    expect try_zone(mo, "Pacific/Honolulu")
      == "It's Mar 2 there, which would change the date for “Anglers” on the river. Try again at an hour when both zones have the same date."
  })
}
