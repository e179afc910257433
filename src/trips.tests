import test_tabs { css }
import server/scenarios { wait }
import ./account { joined }
import ./camps { edit_camp }
import ./main { play }
import ./test_outfit { open_outfit, reserve }

with scenarios

test "a trip's screen has its figures, and each day's date, camp and miles" with test_tabs {
  play(() => {
    (_, ann) = (open_outfit(), joined("ann"))
    tab = ann.open_tab("/trips/{reserve(ann, "Scouts", 30, ["Birch", "Elm"], people: 9)}")
    expect tab.is_visible("Mar 30 – Apr 1, 2027 · led by ann")
    expect tab.texts(css(".stats dd")) == ["14.5 mi", "30.0 mi", "9", "2"]
    expect tab.texts(css(".place strong")) == ["Top Bridge", "Birch", "Elm", "Low Ferry"]
    expect tab.texts(css(".place small:first-child")) == [
      "Launch · Tue, Mar 30",
      "Night 1 · Tue, Mar 30",
      "Night 2 · Wed, Mar 31",
      "Take-out · Thu, Apr 1",
    ]
    expect tab.is_visible("Mile 27.5 · holds 20 · Hot springs")
    expect tab.texts(css(".float .miles")) == ["13.0 mi", "14.5 mi", "12.5 mi"]
    expect tab.texts(css(".longest .miles")) == ["14.5 mi"]
  })
}

test "the list has trips in launch order, and can show past ones or only mine" with test_tabs {
  play(() => {
    (_, ann, bo) = (open_outfit(), joined("ann"), joined("bo"))
    _ = reserve(ann, "Later", 20, ["Birch", "Elm"], people: 9)
    _ = reserve(bo, "Sooner", 10, ["Cedar"])
    _ = reserve(bo, "Over", 1, ["Cedar"])
    wait(48h)
    tab = ann.open_tab("/trips")
    expect tab.texts(css(".row-link")) == ["Sooner", "Later"]
    tab.click("Only mine")
    expect tab.texts(css("tbody td"))
      == ["Later", "Reserved", "ann", "Mar 20 – Mar 22, 2027", "2", "9", "14.5 mi"]
    tab.click("Past")
    expect tab.is_visible("There are no trips to show.")
    tab.click("Only mine")
    expect tab.texts(css(".row-link")) == ["Over"]
  })
}

test "a trip is on the river from its launch until the end of its take-out day" {
  play(() => {
    manager = open_outfit()
    id = reserve(manager, "Scouts", 2, ["Cedar"])
    for phase in [Phase.upcoming, :launching_today, :on_the_river, :finished] {
      expect manager.send(Server.trips.one(id)).phase == phase
      expect manager.send(Server.trips.list(true)).is_empty() == (phase != :finished)
      wait(24h)
    }
  })
}

test "a trip shows its camp's new name" {
  play(() => {
    manager = open_outfit()
    id = reserve(manager, "Scouts", 2, ["Cedar"])
    edit_camp(manager, "Cedar", camp => camp.name = "Big Cedar")
    expect manager.send(Server.trips.one(id)).booking.route.stops[0].name == "Big Cedar"
  })
}
