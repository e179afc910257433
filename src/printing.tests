// A trip's screen on paper, which is what a leader has with them on the river. A test can't see the
// browser's print dialog, so these turn on the print styles themselves.
import calls { Edit }
import test_tabs { BrowserTab, css }
import server/scenarios { TestClient }
import ../share/measures { Miles }
import ./camps { Camp }
import ./main { play }
import ./notes
import ./test_calls { close_camp }
import ./test_outfit { open_outfit, open_river, reserve }
import ./test_people { invited }

with scenarios, test_tabs

// 680 pixels is the width of a sheet of A4, less its margins.
fn printout(reader: TestClient, trip_id: Str) -> BrowserTab {
  tab = reader.open_tab("/trips/{trip_id}")
  tab.click("Print")
  tab.resize(680, 960)
  tab.set_printing(true)
  tab
}

test "a printout has each day's date, camp and miles, and any closure, but no buttons" {
  play(() => {
    (manager, ann) = (open_outfit(), invited("ann"))
    id = reserve(ann, "Scouts", 10, ["Birch", "Elm"])
    close_camp(manager, "Elm", 11, 11)
    paper = printout(ann, id)
    expect paper.is_visible("Scouts") and paper.is_visible("Mar 10 – Mar 12, 2027 · led by ann")
    expect paper.is_visible("Elm is closed on Thu, Mar 11: Fire")

    // `texts` would also find what the print styles hide, and `screen` doesn't.
    expect paper.screen().lines().filter(line => line.contains("Mile ")) == [
      "Launch · Wed, Mar 10Top BridgeMile 0.0",
      "Night 1 · Wed, Mar 10 Birch Mile 13.0 · holds 10 13.0 mi",
      "Night 2 · Thu, Mar 11 Elm Mile 27.5 · holds 20 · Hot springs 14.5 mi",
      "Take-out · Fri, Mar 12 Low Ferry Mile 40.0 12.5 mi",
    ]

    for control in ["Plan", "Print", "Rename", "Cancel trip", "Change", "Save notes", "Sign out"] {
      expect not paper.is_visible(control)
    }
  })
}

test "the notes are on their leader's printout, and not on another leader's" {
  play(() => {
    (_, ann, bo) = (open_outfit(), invited("ann"), invited("bo"))
    id = reserve(ann, "Scouts", 10, ["Cedar"])
    _ = ann.send(Server.notes.save(id, Edit.of("", "Sam is allergic to bees.")))
    expect printout(ann, id).is_visible("Sam is allergic to bees.")
    others = printout(bo, id)
    expect others.is_visible("Cedar") and not others.received_text().contains("bees")
  })
}

// A browser breaks plain text between its lines, but slices through a field wherever a sheet ends.
test "notes that run over several sheets are printed as plain lines" {
  play(() => {
    manager = open_outfit()
    id = reserve(manager, "Scouts", 10, ["Cedar"])
    lines = List.filled_by(110, i => "Guest {i} is allergic to bees.")
    _ = manager.send(Server.notes.save(id, Edit.of("", lines.join("\n"))))
    paper = printout(manager, id)
    expect not paper.is_visible(css("textarea"))
    expect paper.is_visible(css(".printed")) and paper.texts(css(".printed")) == [lines.join(" ")]
  })
}

test "nothing on anyone's printout is in a field, or runs off the side of the sheet" {
  play(() => {
    (manager, ann, bo) = (open_outfit(), invited("ann"), invited("bo"))
    id = reserve(ann, "Scouts", 10, ["Cedar"])
    text = each("", "Bees", "W".repeat(10_000), "Bees\n\n".repeat(1_000))
    _ = ann.send(Server.notes.save(id, Edit.of("", text)))
    for reader in [manager, ann, bo] {
      paper = printout(reader, id)
      expect not paper.is_visible(css("input, select, textarea, [contenteditable]"))
      expect not paper.overflows_horizontally(css("html"))
    }
  })
}

test "nothing is cut off the printout of the longest trip with the longest notes" {
  set_time_limit(2m)
  play(() => {
    manager = open_river()
    names = List.filled_by(30, i => "{i + 10}{"W".repeat(58)}")
    for i, name in names {
      _ = manager.send(Server.camps.add(Camp { name, mile: Miles(i + 1), capacity: 8 }))
    }

    id = reserve(manager, "Long", 1, names.map(name => name[..]))
    _ = manager.send(Server.notes.save(id, Edit.of("", "Sam is allergic to bees.\n".repeat(400))))
    paper = printout(manager, id)
    expect paper.texts(css(".place strong")) == ["Top Bridge"] + names + ["Low Ferry"]
    expect not paper.overflows_horizontally(css("html"))

    // Paper doesn't scroll, so each box has to be as tall as what's in it. A line is over 16
    // pixels.
    expect paper.bounding_box(css(".printed")).height >= 400.0 * 16.0
    (last_day, notes_box) =
      (paper.bounding_box(css(".itinerary > li:last-child")), paper.bounding_box(css(".printed")))
    expect last_day.y + last_day.height <= notes_box.y
    expect notes_box.y + notes_box.height <= paper.bounding_box(css("html")).height
  })
}
