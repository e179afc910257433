import calls
import test_tabs { css }
import server/scenarios { becomes_true, wait }
import ./main { play }
import ./test_calls { camp_named }
import ./test_outfit { open_outfit, reserve }
import ./test_people { invited }
import ./test_screens { marks_on }

with scenarios, test_tabs

test "each night is drawn under its date and beside its camp, and the line joins them" {
  play(() => {
    (manager, ann) = (open_outfit(), invited("ann"))
    _ = reserve(ann, "Second", 4, ["Cedar"], people: 1)
    _ = reserve(manager, "First", 2, ["Birch", "Elm"])
    tab = ann.open_tab("/")
    expect marks_on(tab) == ["1 Birch 2", "1 Elm 3", "2 Cedar 4"]
    expect tab.texts(css(".legend small")) == ["Mar 2 · 8 people · Admin", "Mar 4 · 1 person · ann"]

    // The 40 miles take 500 pixels, from 18 down, less what's rounded off each gap.
    expect tab.attribute(css(".series-1 polyline"), "points")
      == "1.00,18 1.45,180 2.00,180 2.45,360 3.00,360 3.45,515"
  })
}

test "the chart has each trip that's on the river on any of its days, and no others" {
  play(() => {
    manager = open_outfit()
    for (name, day) in [
      ("Gone", 5), ("Taking out", 6), ("Launching", 14), ("Later", 15), ("Last", 25),
    ] {
      _ = reserve(manager, name, day, ["Birch", "Elm"])
    }

    tab = manager.open_tab("/?days=7")
    tab.click("A week later")
    expect tab.is_visible("Mar 8 – Mar 14, 2027")
    expect tab.texts(css(".legend strong")) == ["Taking out", "Launching"]
    expect marks_on(tab) == ["2 Birch 14"]
    tab.click("Next launch: Mar 15, 2027")
    expect marks_on(tab) == ["1 Elm 15", "2 Birch 15", "2 Elm 16"]
    tab.click("Today")
    tab.click("4 weeks")
    expect tab.count(css(".legend li")) == 5
  })
}

test "an empty chart says so, and shows a trip as soon as someone reserves it" {
  play(() => {
    manager = open_outfit()
    tab = invited("ann").open_tab("/")
    expect tab.is_visible("Nobody is on the river on these days.")
    id = reserve(manager, "Scouts", 3, ["Cedar"])
    expect becomes_true(15s, () => marks_on(tab) == ["1 Cedar 3"])
    tab.click(css(".night"))
    expect tab.address() == "/trips/{id}"
  })
}

test "camps at one mile get a row each, and so does a removed camp where a trip stayed" {
  play(() => {
    manager = open_outfit()
    _ = manager.send(Server.camps.add(camps.Camp { name: "Cedar Left", mile: 16, capacity: 9 }))
    _ = reserve(manager, "Right bank", 1, ["Cedar"])
    _ = reserve(manager, "Left bank", 1, ["Cedar Left"])
    wait(72h)
    manager.send(Server.camps.remove(calls.Seen.of(camp_named(manager, "Cedar"))))
    expect marks_on(manager.open_tab("/?first=2027-03-01")) == ["1 Cedar 1", "2 Cedar Left 1"]
  })
}
