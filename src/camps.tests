import test_tabs { css }
import server/scenarios { anonymous, wait }
import ./main { play }
import ./test_calls { camp_named, edit_camp }
import ./test_outfit { open_outfit, open_river, reserve }
import ./test_people { invited }
import ./trips

with scenarios

test "a manager adds camps, and everyone sees them in river order" with test_tabs {
  play(() => {
    tab = open_river().open_tab("/camps")
    expect tab.is_visible("No camps are listed yet.")
    for (name, mile) in [("Otter Bar", "12.5"), ("Cedar Flat", "9")] {
      tab.click("Add a camp")
      tab.type("Name", name)
      tab.type("River mile", mile)
      tab.type("People it holds", "16")
      tab.type("What it's like", "Sandy")
      tab.click("Add camp")
    }

    leader = invited("ann").open_tab("/camps")
    expect leader.texts(css("tbody td"))
      == ["Cedar Flat", "9.0", "16", "Sandy", "Otter Bar", "12.5", "16", "Sandy"]
    expect not leader.is_visible("Add a camp")
  })
}

test "two camps can't share a name, however it's spelled" {
  play(() => {
    manager = open_river()
    _ = manager.send(Server.camps.add(Camp { name: "Otter Bar", mile: 12.5, capacity: 16 }))
    expect manager.send(Server.camps.add(Camp { name: "otter bar ", mile: 3, capacity: 8 })) fails e
      and e.message == "The camp at mile 12.5 already has that name."
  })
}

test "a camp can't be listed again with an extra space in its name" {
  play(() => {
    manager = open_river()
    _ = manager.send(Server.camps.add(Camp { name: "Otter Bar", mile: 12.5, capacity: 16 }))
    expect manager.send(Server.camps.add(Camp {
      name: "Otter  Bar",
      mile: 12.5,
      capacity: 16,
    })) fails e and e.field == "name"
  })
}

test "a name that reads as another camp's is refused, for a new camp or an old one" {
  play(() => {
    manager = open_river()
    _ = manager.send(Server.camps.add(Camp { name: "Renée's Bar", mile: 9, capacity: 16 }))
    _ = manager.send(Server.camps.add(otter_bar))
    for word in ["Renée", "RENÉE", "Rene\u{301}e", "Re\u{ad}née", "\u{200e}Renée"] {
      for apostrophe in ["'", "\u{2019}", "\u{2018}"] {
        for space in [" ", "  ", "\t", "\u{a0}", " \u{200b} "] {
          name = "{word}{apostrophe}s{space}Bar"
          expect manager.send(Server.camps.add(Camp { ..otter_bar, name })) fails e
            and e.field == "name"
          expect edit_camp(manager, "Otter Bar", camp => camp.name = name) fails e
            and e.field == "name"
        }
      }
    }

    for name in ["Renée's Bar 2", "Renee's Bar", "Mile 12.5", "Mile 125", "Mile 12 5"] {
      _ = manager.send(Server.camps.add(Camp { ..otter_bar, name }))
    }
  })
}

test "a camp has to be between the put-in and the take-out" {
  play(() => {
    adding = Server.camps.add(Camp { name: "Otter Bar", mile: each(0, 40, 41), capacity: 16 })
    expect open_river().send(adding) fails e
      and e.message
        == "A camp has to be between the put-in (mile 0.0) and the take-out (mile 40.0)."
  })
}

const otter_bar = Camp { name: "Otter Bar", mile: 12.5, capacity: 16 }

test "a manager edits a camp, and then removes it" with test_tabs {
  play(() => {
    manager = open_river()
    tab = manager.open_tab("/camps/{manager.send(Server.camps.add(otter_bar))}")
    tab.click("Edit")
    tab.type("People it holds", "0")
    tab.click("Save")
    expect tab.is_visible("Enter from 1 to 200 people.")
    tab.type("People it holds", "20")
    tab.click("Save")
    expect tab.is_visible("Mile 12.5 · holds 20 people")
    tab.click("Remove")
    tab.click("Remove camp")
    expect tab.is_visible("No camps are listed yet.")
  })
}

test "a screen that's out of date can't overwrite or remove an edited camp" {
  play(() => {
    manager = open_river()
    id = manager.send(Server.camps.add(otter_bar))
    _ = manager.send(Server.camps.update(id, Edit.of(otter_bar, Camp { ..otter_bar, mile: 13 })))
    late_edit = Server.camps.update(id, Edit.of(otter_bar, Camp { ..otter_bar, mile: 14 }))
    expect manager.send(late_edit) fails e and e.code == "changed_elsewhere"
    late_removal = Server.camps.remove(Seen.of(ListedCamp { id, camp: otter_bar }))
    expect manager.send(late_removal) fails e and e.code == "changed_elsewhere"
    expect manager.send(Server.camps.one(id)).camp.mile == 13
  })
}

test "a leader can't add, edit or remove a camp, and a stranger can't list them" with test_tabs {
  play(() => {
    (id, ann) = (open_river().send(Server.camps.add(otter_bar)), invited("ann"))
    tab = ann.open_tab("/camps/{id}")
    expect tab.is_visible("Otter Bar") and not tab.is_visible("Edit")
    expect ann.send(Server.camps.add(otter_bar)) fails e and e.kind is :forbidden
    expect ann.send(Server.camps.update(id, Edit.of(otter_bar, otter_bar))) fails e
      and e.kind is :forbidden
    expect ann.send(Server.camps.remove(Seen.of(ListedCamp { id, camp: otter_bar }))) fails e
      and e.kind is :forbidden
    expect anonymous().send(Server.camps.list()) fails e and e.kind is :signed_out
  })
}

test "a reserved camp can't be moved, removed or made too small until its night is over" {
  play(() => {
    manager = open_outfit()
    _ = reserve(manager, "Scouts", 2, ["Cedar", "Elm"], people: 12)
    wait(24h)
    expect edit_camp(manager, "Cedar", camp => camp.mile = 17) fails e
      and e.message == "“Scouts” has this camp on Mar 2, 2027, so it can't be moved."
    expect edit_camp(manager, "Cedar", camp => camp.capacity = 11) fails e
      and e.message == "“Scouts” has this camp on Mar 2, 2027, for 12 people."
    expect manager.send(Server.camps.remove(Seen.of(camp_named(manager, "Elm")))) fails e
      and e.message == "“Scouts” has this camp on Mar 3, 2027, so it can't be removed."
    edit_camp(manager, "Cedar", camp => camp.capacity = 12)

    wait(24h)
    manager.send(Server.camps.remove(Seen.of(camp_named(manager, "Cedar"))))
    expect manager.send(Server.trips.list(false))[0].booking.route.stops[0].name == "Cedar"
  })
}
