import test_tabs { css }
import server/scenarios { wait }
import ./camps { Camp }
import ./main { play }
import ./test_calls { save_river, terms_of }
import ./test_outfit { open_outfit, open_river, reserve, test_river, with_take_out }
import ./test_people { invited, signed_in }
import ./trips

with scenarios

test "a manager sets up the river, and is told if it runs uphill" with test_tabs {
  play(() => {
    manager = signed_in("admin")
    tab = manager.open_tab("/")
    tab.click("Set up the river")
    tab.type("River's name", "Test River")
    tab.type("Put-in", "Top Bridge")
    tab.type("Put-in mile", "50")
    tab.type("Take-out", "Low Ferry")
    tab.type("Take-out mile", "40")
    tab.type("Time zone", "denver")
    tab.click("America/Denver")
    tab.click("Save")
    expect tab.is_visible("The take-out has to be downstream of the put-in, at a higher mile.")
    tab.type("Put-in mile", "0")
    tab.click("Save")
    expect manager.send(Server.river.overview()).settings == test_river
    expect tab.texts(css("hgroup p")) == ["Test River, 40.0 miles from Top Bridge to Low Ferry"]
  })
}

test "the date changes at midnight on the river, and not in UTC" {
  play(() => {
    manager = open_river()
    wait(21h)  // It's now 23:00 in Denver, and 06:00 on March 2 in UTC.
    expect "{manager.send(Server.river.overview()).today}" == "2027-03-01"
    wait(1h)
    expect "{manager.send(Server.river.overview()).today}" == "2027-03-02"
  })
}

test "the river can't be cut short of a camp, or put in an unknown time zone" {
  play(() => {
    manager = open_river()
    _ = manager.send(Server.camps.add(Camp { name: "Otter Bar", mile: 30, capacity: 16 }))
    expect save_river(manager, with_take_out(30)) fails e
      and e.message == "Otter Bar, at mile 30.0, would no longer be on the run."
    expect save_river(manager, Settings { ..test_river, time_zone: "Mars/Olympus" }) fails e
      and e.field == "time_zone"
    save_river(manager, with_take_out(30.1))
  })
}

test "a leader can't set up the river" with test_tabs {
  play(() => {
    ann = invited("ann")
    tab = ann.open_tab("/")
    expect tab.is_visible("Your operations manager hasn't set up the river yet.")
    expect not tab.is_visible("Set up the river")
    expect save_river(ann, test_river) fails e and e.kind is :forbidden
  })
}

test "the take-out can be renamed at any time, but only moved once every trip is off the river" {
  play(() => {
    manager = open_outfit()
    _ = reserve(manager, "Scouts", 1, ["Cedar"])
    wait(24h)
    save_river(manager, Settings { ..test_river, take_out: Place { name: "New Ferry", mile: 40 } })
    expect save_river(manager, with_take_out(45)) fails e
      and e.message.starts_with("“Scouts” is counting on these miles.")
    wait(24h)
    save_river(manager, with_take_out(45))
  })
}

test "the take-out can't be moved under a trip by correcting the time zone in the same save" {
  play(() => {
    manager = open_outfit()
    save_river(manager, Settings { ..test_river, time_zone: "UTC" })
    _ = reserve(manager, "Scouts", 1, ["Cedar"])
    wait(39h)  // It's now March 3 in UTC, but in Denver it's 17:00 on the trip's take-out day.
    expect save_river(manager, with_take_out(45)) fails e
      and e.message.starts_with("It's Mar 2 there, which would change the date for “Scouts”")
    wait(7h)
    save_river(manager, with_take_out(45))
  })
}

test "nor can it be moved in one save, and the time zone corrected in the next" {
  play(() => {
    manager = open_outfit()
    save_river(manager, Settings { ..test_river, time_zone: "UTC" })
    id = reserve(manager, "Scouts", 1, ["Cedar"])
    wait(39h)  // It's now March 3 in UTC, but in Denver it's 17:00 on the trip's take-out day.
    save_river(manager, Settings { ..with_take_out(45), time_zone: "UTC" })
    expect save_river(manager, with_take_out(45)) fails e and e.field == "time_zone"
    expect manager.send(Server.trips.one(id)).phase is :finished
    wait(7h)
    save_river(manager, with_take_out(45))
  })
}

test "a time zone that's a day ahead doesn't free the camp that a trip has tonight" {
  play(() => {
    manager = open_outfit()
    _ = reserve(manager, "Scouts", 1, ["Cedar"])
    wait(6h)  // It's now 08:00 on launch day in Denver, and March 2 in Auckland.
    expect save_river(manager, Settings { ..test_river, time_zone: "Pacific/Auckland" }) fails e
      and e.field == "time_zone"
  })
}

test "a time zone that's a day behind doesn't let a trip that has launched be changed" {
  play(() => {
    manager = open_outfit()
    id = reserve(manager, "Scouts", 1, ["Birch", "Elm"])
    wait(23h)  // It's now 01:00 on March 2 in Denver, and still March 1 in Honolulu.
    expect save_river(manager, Settings { ..test_river, time_zone: "Pacific/Honolulu" }) fails e
      and e.field == "time_zone"
    expect not manager.send(Server.trips.one(id)).may.has(:change)
  })
}

test "the time zone can change today's date if no trip is on the river on either date" {
  play(() => {
    manager = open_outfit()
    _ = reserve(manager, "Gone", 1, ["Cedar"])
    _ = reserve(manager, "To come", 5, ["Cedar"])
    manager.send(Server.trips.cancel(terms_of(manager, reserve(manager, "Off", 6, ["Cedar"]))))
    wait(54h)  // It's now 08:00 on March 3 in Denver, and March 4 in Auckland.
    for (time_zone, day) in [("Pacific/Auckland", 4), ("America/Denver", 3)] {
      save_river(manager, Settings { ..test_river, time_zone })
      expect manager.send(Server.river.overview()).today.day == day
    }
  })
}

test "a canceled trip stops a zone that would bring it back, but not a move of the take-out" {
  play(() => {
    manager = open_outfit()
    manager.send(Server.trips.cancel(terms_of(manager, reserve(manager, "Off", 1, ["Cedar"]))))
    save_river(manager, with_take_out(45))
    wait(47h)  // It's now 01:00 on March 3 in Denver, and still its take-out day in Honolulu.
    expect save_river(manager, Settings { ..test_river, time_zone: "Pacific/Honolulu" }) fails e
      and e.field == "time_zone"
      and e.message.contains("“Off”. That trip is canceled")
  })
}
