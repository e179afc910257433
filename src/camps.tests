import test_tabs { css }
import server/scenarios { anonymous }
import ./account { joined, signed_in }
import ./main { play }

with scenarios

test "a manager adds camps, and everyone sees them in river order" with test_tabs {
  play(() => {
    tab = signed_in("admin").open_tab("/")
    expect tab.is_visible("No camps are listed yet.")
    for (name, mile) in [("Otter Bar", "12.5"), ("Cedar Flat", "9")] {
      tab.click("Add a camp")
      tab.type("Name", name)
      tab.type("River mile", mile)
      tab.type("People it holds", "16")
      tab.click("Add camp")
    }

    leader = joined("ann").open_tab("/")
    expect leader.texts(css("tbody .camp-name")) == ["Cedar Flat", "Otter Bar"]
    expect leader.texts(css("tbody .camp-mile")) == ["9.0", "12.5"]
    expect not leader.is_visible("Add a camp")
  })
}

test "two camps can't share a name, however it's spelled" {
  play(() => {
    manager = signed_in("admin")
    _ = manager.send(Server.camps.add(Camp { name: "Otter Bar", mile: 12.5, capacity: 16 }))
    expect manager.send(Server.camps.add(Camp { name: "otter bar ", mile: 3, capacity: 8 })) fails e
      and e.message == "The camp at mile 12.5 already has that name."
  })
}

test "a leader can't add a camp, and a stranger can't list them" {
  play(() => {
    adding = Server.camps.add(Camp { name: "Otter Bar", mile: 12.5, capacity: 16 })
    expect joined("ann").send(adding) fails e and e.kind is :forbidden
    expect anonymous().send(Server.camps.list()) fails e and e.kind is :signed_out
  })
}
