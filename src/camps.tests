import test_tabs { css }
import server/scenarios { anonymous }
import ./account { joined }
import ./main { play }
import ./river { open_river }

with scenarios

test "a manager adds camps, and everyone sees them in river order" with test_tabs {
  play(() => {
    tab = open_river().open_tab("/")
    expect tab.is_visible("No camps are listed yet.")
    for (name, mile) in [("Otter Bar", "12.5"), ("Cedar Flat", "9")] {
      tab.click("Add a camp")
      tab.type("Name", name)
      tab.type("River mile", mile)
      tab.type("People it holds", "16")
      tab.click("Add camp")
    }

    leader = joined("ann").open_tab("/")
    expect leader.texts(css("tbody .camp-name")) == ["Cedar Flat", "Otter Bar"]
    expect leader.texts(css("tbody .camp-mile")) == ["9.0", "12.5"]
    expect not leader.is_visible("Add a camp")
  })
}

test "two camps can't share a name, however it's spelled" {
  play(() => {
    manager = open_river()
    _ = manager.send(Server.camps.add(Camp { name: "Otter Bar", mile: 12.5, capacity: 16 }))
    expect manager.send(Server.camps.add(Camp { name: "otter bar ", mile: 3, capacity: 8 })) fails e
      and e.message == "The camp at mile 12.5 already has that name."
  })
}

test "a leader can't add a camp, and a stranger can't list them" {
  play(() => {
    adding = Server.camps.add(Camp { name: "Otter Bar", mile: 12.5, capacity: 16 })
    expect joined("ann").send(adding) fails e and e.kind is :forbidden
    expect anonymous().send(Server.camps.list()) fails e and e.kind is :signed_out
  })
}

test "a camp has to be between the put-in and the take-out" {
  play(() => {
    adding = Server.camps.add(Camp { name: "Otter Bar", mile: each(0, 40, 41), capacity: 16 })
    expect open_river().send(adding) fails e
      and e.message
        == "A camp has to be between the put-in (mile 0.0) and the take-out (mile 40.0)."
  })
}
