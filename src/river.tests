import test_tabs { css }
import server/scenarios { wait }
import ./camps { Camp }
import ./main { play }
import ./test_calls { save_river }
import ./test_outfit { open_outfit, open_river, reserve, test_river, with_take_out }
import ./test_people { invited, signed_in }

with scenarios

test "a manager sets up the river, and is told if it runs uphill" with test_tabs {
  play(() => {
    manager = signed_in("admin")
    tab = manager.open_tab("/")
    tab.click("Set up the river")
    tab.type("River's name", "Test River")
    tab.type("Put-in", "Top Bridge")
    tab.type("Put-in mile", "50")
    tab.type("Take-out", "Low Ferry")
    tab.type("Take-out mile", "40")
    tab.type("Time zone", "denver")
    tab.click("America/Denver")
    tab.click("Save")
    expect tab.is_visible("The take-out has to be downstream of the put-in, at a higher mile.")
    tab.type("Put-in mile", "0")
    tab.click("Save")
    expect manager.send(Server.river.overview()).settings == test_river
    expect tab.texts(css("hgroup p")) == ["Test River, 40.0 miles from Top Bridge to Low Ferry"]
  })
}

test "the river can't be cut short of a camp, or put in an unknown time zone" {
  play(() => {
    manager = open_river()
    _ = manager.send(Server.camps.add(Camp { name: "Otter Bar", mile: 30, capacity: 16 }))
    expect save_river(manager, with_take_out(30)) fails e
      and e.message == "Otter Bar, at mile 30.0, would no longer be on the run."
    expect save_river(manager, Settings { ..test_river, time_zone: "Mars/Olympus" }) fails e
      and e.field == "time_zone"
    save_river(manager, with_take_out(30.1))
  })
}

test "a leader can't set up the river" with test_tabs {
  play(() => {
    ann = invited("ann")
    tab = ann.open_tab("/")
    expect tab.is_visible("Your operations manager hasn't set up the river yet.")
    expect not tab.is_visible("Set up the river")
    expect save_river(ann, test_river) fails e and e.kind is :forbidden
  })
}

test "the take-out can be renamed at any time, but only moved once every trip is off the river" {
  play(() => {
    manager = open_outfit()
    _ = reserve(manager, "Scouts", 1, ["Cedar"])
    wait(24h)
    save_river(manager, Settings { ..test_river, take_out: Place { name: "New Ferry", mile: 40 } })
    expect save_river(manager, with_take_out(45)) fails e
      and e.message.starts_with("“Scouts” is counting on these miles.")
    wait(24h)
    save_river(manager, with_take_out(45))
  })
}
