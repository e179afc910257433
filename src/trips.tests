import test_tabs { css }
import server/scenarios { wait }
import ./main { play }
import ./test_calls { edit_camp, terms_of }
import ./test_outfit { booking_at, open_outfit, reserve }
import ./test_people { invited }
import ./test_screens { camps_shown }

with scenarios

test "a trip's screen has its figures, and each day's date, camp and miles" with test_tabs {
  play(() => {
    (_, ann) = (open_outfit(), invited("ann"))
    tab = ann.open_tab("/trips/{reserve(ann, "Scouts", 30, ["Birch", "Elm"], people: 9)}")
    expect tab.is_visible("Mar 30 – Apr 1, 2027 · led by ann")
    expect tab.texts(css(".stats dd")) == ["14.5 mi", "30.0 mi", "9", "2"]
    expect tab.texts(css(".place strong")) == ["Top Bridge", "Birch", "Elm", "Low Ferry"]
    expect tab.texts(css(".place small:first-child")) == [
      "Launch · Tue, Mar 30",
      "Night 1 · Tue, Mar 30",
      "Night 2 · Wed, Mar 31",
      "Take-out · Thu, Apr 1",
    ]
    expect tab.is_visible("Mile 27.5 · holds 20 · Hot springs")
    expect tab.texts(css(".float .miles")) == ["13.0 mi", "14.5 mi", "12.5 mi"]
    expect tab.texts(css(".longest .miles")) == ["14.5 mi"]

    // A gauge is full at the daily limit, which is 30 miles.
    expect tab.attribute(css(".longest .gauge span"), "style") == "width: 48%;"
  })
}

test "the list has trips in launch order, and can show past ones or only mine" with test_tabs {
  play(() => {
    (_, ann, bo) = (open_outfit(), invited("ann"), invited("bo"))
    _ = reserve(ann, "Later", 20, ["Birch", "Elm"], people: 9)
    _ = reserve(bo, "Sooner", 10, ["Cedar"])
    _ = reserve(bo, "Over", 1, ["Cedar"])
    wait(48h)
    tab = ann.open_tab("/trips")
    expect tab.texts(css(".row-link")) == ["Sooner", "Later"]
    tab.click("Only mine")
    expect tab.texts(css("tbody td"))
      == ["Later", "Reserved", "ann", "Mar 20 – Mar 22, 2027", "2", "9", "14.5 mi"]
    tab.click("Past")
    expect tab.is_visible("There are no trips to show.")
    tab.click("Only mine")
    expect tab.texts(css(".row-link")) == ["Over"]
  })
}

test "a trip is on the river from its launch until the end of its take-out day" {
  play(() => {
    manager = open_outfit()
    id = reserve(manager, "Scouts", 2, ["Cedar"])
    for phase in [Phase.upcoming, :launching_today, :on_the_river, :finished] {
      expect manager.send(Server.trips.one(id)).phase == phase
      expect manager.send(Server.trips.list(true)).is_empty() == (phase != :finished)
      wait(24h)
    }
  })
}

test "a trip shows its camp's new name" {
  play(() => {
    manager = open_outfit()
    id = reserve(manager, "Scouts", 2, ["Cedar"])
    edit_camp(manager, "Cedar", camp => camp.name = "Big Cedar")
    expect manager.send(Server.trips.one(id)).booking.route.stops[0].name == "Big Cedar"
  })
}

test "a leader renames a trip and cancels it, which frees its camps" with test_tabs {
  play(() => {
    (manager, ann) = (open_outfit(), invited("ann"))
    tab = ann.open_tab("/trips/{reserve(ann, "Scots", 10, ["Birch", "Elm"])}")
    tab.click("Rename")
    tab.type(css("dialog input"), "Scouts")
    tab.click("Save")
    tab.click("Cancel trip")
    tab.click("Keep the trip")
    expect reserve(manager, "Next", 10, ["Birch", "Elm"]) fails e and e.message.contains("“Scouts”")
    tab.click("Cancel trip")
    tab.click("Give up the camps")
    expect tab.is_visible("ann canceled this trip, so it no longer has these camps.")
    expect not tab.is_visible("Cancel trip")
    _ = reserve(manager, "Next", 10, ["Birch", "Elm"])
    tab.click("River")
    expect tab.texts(css(".legend strong")) == ["Next"]
  })
}

test "another leader can see a trip, but can't rename or cancel it" with test_tabs {
  play(() => {
    (_, ann, bo) = (open_outfit(), invited("ann"), invited("bo"))
    id = reserve(ann, "Scouts", 10, ["Cedar"])
    tab = bo.open_tab("/trips/{id}")
    expect tab.texts(css("main header button")) == ["Print"]
    expect bo.send(Server.trips.cancel(terms_of(bo, id))) fails e
      and e.message == "Only this trip's leader or a manager can do that."
    expect bo.send(Server.trips.rename(id, Edit.of("Scouts", "Mine"))) fails e
      and e.kind is :forbidden
  })
}

test "after its launch day only a manager can cancel a trip, and nobody can once it's over" {
  play(() => {
    (manager, ann) = (open_outfit(), invited("ann"))
    (long, short) = (reserve(ann, "Long", 1, ["Birch", "Elm"]), reserve(ann, "Short", 1, ["Cedar"]))
    wait(48h)
    expect ann.send(Server.trips.cancel(terms_of(ann, long))) fails e
      and e.message == "This trip has launched, so only a manager can cancel it."
    expect manager.send(Server.trips.cancel(terms_of(ann, short))) fails e
      and e.message == "This trip is over."
    manager.send(Server.trips.cancel(terms_of(ann, long)))
    expect ann.send(Server.trips.one(long)).canceled_by == "Admin"
  })
}

test "a leader changes a trip, which may keep its own camps and frees the others" with test_tabs {
  play(() => {
    (manager, ann) = (open_outfit(), invited("ann"))
    id = reserve(ann, "Scouts", 10, ["Birch", "Elm"])
    tab = ann.open_tab("/trips/{id}")
    tab.click("Change")
    expect tab.is_visible("Until you save, it keeps Birch and Elm, Mar 10 – Mar 12, 2027.")
    tab.type("People, with guides", "14")
    tab.click("Change to these camps")
    expect tab.address() == "/trips/{id}" and camps_shown(tab) == ["Cedar", "Elm"]
    expect tab.texts(css(".stats dd")) == ["16.0 mi", "30.0 mi", "14", "2"]
    _ = reserve(manager, "Next", 10, ["Birch"])
  })
}

test "a change that's refused leaves the trip with the camps that it had" {
  play(() => {
    (manager, ann) = (open_outfit(), invited("ann"))
    id = reserve(ann, "Scouts", 10, ["Birch", "Elm"])
    _ = reserve(manager, "In the way", 21, ["Elm"])
    (terms, offer) = (terms_of(ann, id), Seen.of(booking_at(ann, 20, ["Cedar", "Elm"])))
    expect ann.send(Server.trips.change(terms, offer)) fails e and e.code == "not_free"
    expect ann.send(Server.trips.one(id)).booking == terms.value.booking
    expect reserve(manager, "Next", 10, ["Birch"]) fails e and e.code == "not_free"
    _ = reserve(manager, "Next", 20, ["Cedar"])
  })
}

test "a trip that a manager has changed can't be changed or canceled from an old screen" {
  play(() => {
    (manager, ann) = (open_outfit(), invited("ann"))
    id = reserve(ann, "Scouts", 10, ["Cedar"])
    as_it_was = terms_of(ann, id)
    manager.send(Server.trips.change(as_it_was, Seen.of(booking_at(ann, 12, ["Cedar"]))))
    expect ann.send(Server.trips.one(id)).is_mine
    late_change = Server.trips.change(as_it_was, Seen.of(booking_at(ann, 14, ["Cedar"])))
    expect ann.send(late_change) fails e and e.code == "changed_elsewhere"
    expect ann.send(Server.trips.cancel(as_it_was)) fails e and e.code == "changed_elsewhere"
  })
}

test "a trip can't be changed by another leader, after its launch day, or once it's canceled" {
  play(() => {
    (manager, ann, bo) = (open_outfit(), invited("ann"), invited("bo"))
    (id, canceled) = (reserve(ann, "Scouts", 1, ["Cedar"]), reserve(ann, "Off", 9, ["Cedar"]))
    ann.send(Server.trips.cancel(terms_of(ann, canceled)))
    offer = Seen.of(booking_at(ann, 20, ["Cedar"]))
    expect bo.send(Server.trips.change(terms_of(bo, id), offer)) fails e and e.kind is :forbidden
    expect ann.send(Server.trips.change(terms_of(ann, canceled), offer)) fails e
      and e.message == "This trip has been canceled."
    wait(24h)
    expect manager.send(Server.trips.change(terms_of(ann, id), offer)) fails e
      and e.message == "This trip has launched, so it can't be changed."
  })
}
