import calls { Seen }
import test_tabs { css }
import time { Date }
import server/scenarios { wait }
import ../share/booking { Booking, Request }
import ./camps
import ./main { play }
import ./test_calls { camp_named, close_camp, march }
import ./test_outfit { booking_at, open_outfit, reserve }
import ./test_people { invited }
import ./test_screens { camps_shown, marks_on }
import ./trips

with scenarios

test "a camp can't be reserved from the first night of its closure through the last" {
  play(() => {
    manager = open_outfit()
    close_camp(manager, "Cedar", 10, 12)
    for day in [10, 11, 12] {
      expect reserve(manager, "Scouts", day, ["Cedar"]) fails e
        and e.message == "Cedar is closed on Mar {day} (Fire). Nothing was saved."
    }

    for day in [9, 13] { _ = reserve(manager, "Scouts", day, ["Cedar"]) }
    _ = reserve(manager, "Elsewhere", 11, ["Birch"])
  })
}

test "a manager closes a reserved camp, and its leader is warned and finds another" with test_tabs {
  play(() => {
    (manager, ann) = (open_outfit(), invited("ann"))
    _ = reserve(ann, "Scouts", 10, ["Birch", "Elm"])
    office = manager.open_tab("/camps/{camp_named(manager, "Elm").id}")
    expect office.texts(css(".guests small")) == ["Thu, Mar 11, 2027 · 8 people · ann"]
    office.type("First night", "2027-03-11")
    office.type("Last night", "2027-03-13")
    office.type("Reason", "Bear in camp")
    office.click("Close the camp")
    expect office.texts(css(".closures small")) == ["Mar 11 – Mar 13, 2027"]
    expect office.is_visible("Camp closed")

    tab = ann.open_tab("/")
    expect marks_on(tab, ".closure") == ["Elm 11", "Elm 12", "Elm 13"]
    expect tab.texts(css(".legend .badge")) == ["Camp closed"]
    tab.click("Trips")
    expect tab.is_visible("Camp closed")
    tab.click("Scouts")
    expect tab.texts(css(".alert")) == ["Elm is closed on Thu, Mar 11: Bear in camp"]
    tab.click("Change")
    tab.click("Change to these camps")
    expect camps_shown(tab) == ["Cedar", "Fir"] and tab.count(css(".alert")) == 0

    office.click("Reopen from Mar 11, 2027")
    _ = reserve(ann, "After all", 11, ["Elm"])
  })
}

test "a closure needs dates that are in order and not over, and goes with its camp" {
  play(() => {
    manager = open_outfit()
    wait(48h)
    expect close_camp(manager, "Cedar", 12, 11) fails e and e.message.contains("before the first")
    expect close_camp(manager, "Cedar", 1, 2) fails e and e.message == "That night has passed."
    close_camp(manager, "Cedar", 1, 3)
    expect manager.send(Server.closures.ahead()).size == 1
    manager.send(Server.camps.remove(Seen.of(camp_named(manager, "Cedar"))))
    expect manager.send(Server.closures.ahead()).is_empty()
  })
}

test "a leader can't close a camp or reopen one" with test_tabs {
  play(() => {
    (manager, ann) = (open_outfit(), invited("ann"))
    close_camp(manager, "Cedar", 10, 12)
    closure = copy ann.send(Server.closures.ahead())[0]
    tab = ann.open_tab("/camps/{closure.camp_id}")
    expect tab.is_visible("Mar 10 – Mar 12, 2027") and tab.count(css("main button")) == 0
    expect close_camp(ann, "Elm", 10, 12) fails e and e.kind is :forbidden
    expect ann.send(Server.closures.reopen(closure.camp_id, closure.id)) fails e
      and e.kind is :forbidden
  })
}

test "a camp's screen has its own closures, and its trips in the order they arrive" with test_tabs {
  play(() => {
    manager = open_outfit()
    _ = reserve(manager, "Slow", 9, ["Alder", "Birch", "Cedar", "Elm"])
    _ = reserve(manager, "Quick", 10, ["Elm"])
    _ = reserve(manager, "Elsewhere", 10, ["Dogwood"])
    close_camp(manager, "Elm", 20, 20)
    close_camp(manager, "Fir", 21, 22)
    tab = manager.open_tab("/camps/{camp_named(manager, "Elm").id}")
    expect tab.texts(css(".guests a")) == ["Quick", "Slow"]
    expect tab.texts(css(".closures small")) == ["Mar 20, 2027"]
  })
}

test "a trip is warned of a closed night until that night has passed" {
  play(() => {
    manager = open_outfit()
    id = reserve(manager, "Scouts", 1, ["Birch", "Elm"])
    close_camp(manager, "Birch", 1, 5)
    expect manager.send(Server.trips.one(id)).closed_nights.map(it => it.night) == [march(1)]
    wait(24h)
    expect manager.send(Server.trips.one(id)).closed_nights.is_empty()
  })
}

test "a camp's screen says which year a closure starts in, and a trip comes in" with test_tabs {
  play(() => {
    manager = open_outfit()
    (elm, next_year) = (camp_named(manager, "Elm"), Date { year: 2028, month: 3, day: 12 })
    Booking { request, route } = booking_at(manager, 12, ["Elm"])
    later = Booking { request: Request { ..request, launch: next_year }, route }
    _ = manager.send(Server.trips.reserve(Seen.of(later), "Scouts"))
    manager.send(Server.closures.close(elm.id, march(10), next_year, "Restoration"))

    tab = manager.open_tab("/camps/{elm.id}")
    expect tab.texts(css(".closures small")) == ["Mar 10, 2027 – Mar 12, 2028"]
    expect tab.texts(css(".guests small")) == ["Sun, Mar 12, 2028 · 8 people · Admin"]
    expect manager.send(Server.camps.remove(Seen.of(elm))) fails e
      and e.message == "“Scouts” has this camp on Mar 12, 2028, so it can't be removed."
  })
}

test "no two closures or stays at a camp read alike, whatever their years" with test_tabs {
  play(() => {
    manager = open_outfit()
    elm = camp_named(manager, "Elm")
    Booking { request, route } = booking_at(manager, 10, ["Elm"])
    dates = [2027, 2028, 2029].flat_map(year => [1, 2].map(day => Date { year, month: 3, day }))
    for launch in dates {
      stay = Booking { request: Request { ..request, launch }, route }
      _ = manager.send(Server.trips.reserve(Seen.of(stay), "Scouts"))
    }

    for at, first in dates {
      for last in dates[at..] {
        manager.send(Server.closures.close(elm.id, first, last, "Fire"))
      }
    }

    tab = manager.open_tab("/camps/{elm.id}")
    expect Set.of(tab.texts(css(".closures small"))).size == 21

    // Few readers can tell a year by its weekday.
    expect Set.of(tab.texts(css(".guests small")).map(it => Text(it.cut(',').1 else ""))).size == 6
  })
}
