import test_tabs { css }
import server/scenarios
import ./main { play }
import ./test_outfit { open_outfit, reserve }
import ./test_people { invited }

with scenarios

test "a leader keeps notes, which a manager can read and another leader can't" with test_tabs {
  play(() => {
    (manager, ann, bo) = (open_outfit(), invited("ann"), invited("bo"))
    id = reserve(ann, "Scouts", 10, ["Cedar"])
    tab = ann.open_tab("/trips/{id}")
    tab.type(css("textarea"), "Sam is allergic to bees.")
    tab.click("Save notes")
    expect manager.open_tab("/trips/{id}").value(css("textarea")) == "Sam is allergic to bees."

    other = bo.open_tab("/trips/{id}")
    expect other.is_visible("Scouts") and other.count(css("textarea")) == 0
    expect bo.send(Server.notes.of_trip(id)) is none
    expect bo.send(Server.notes.save(id, Edit.of("", "Mine"))) fails e and e.kind is :forbidden
  })
}

test "a manager's notes are the leader's to read, and aren't overwritten from an old screen" {
  play(() => {
    (manager, ann) = (open_outfit(), invited("ann"))
    id = reserve(ann, "Scouts", 10, ["Cedar"])
    _ = manager.send(Server.notes.save(id, Edit.of("", "Permit 114")))
    expect ann.send(Server.notes.save(id, Edit.of("", "Bees"))) fails e
      and e.code == "changed_elsewhere"
    expect ann.send(Server.notes.of_trip(id)) == "Permit 114"
  })
}

// The notes are never stored on the device, so nothing would bring them back.
test "a leader is asked before they leave notes that aren't saved, and not afterward"
    with test_tabs {
  play(() => {
    (_, ann) = (open_outfit(), invited("ann"))
    tab = ann.open_tab("/trips/{reserve(ann, "Scouts", 10, ["Cedar"])}")
    tab.type(css("textarea"), "Sam is allergic to bees.")
    is_saved = each(false, true)
    if is_saved { tab.click("Save notes") }
    match each(0..3) {
      0 => tab.reload()
      1 => tab.click("Trips")
      else => tab.click("Sign out")
    }

    expect tab.browser_messages().size == if is_saved { 0 } else { 1 }
  })
}
