// How scenes read and work the screens.
import test_tabs { BrowserTab, css }
import server/scenarios { TestClient }
import ./test_calls { camp_named, close_camp }
import ./test_outfit { reserve }
import ./test_people { address }

pub fn sign_in_by_form(tab: BrowserTab, name: Str, password: Str) {
  tab.type("Email", address(name))
  tab.type("Password", password)
  tab.click("Sign in")
}

// The camps of the itinerary that's on the screen.
pub fn camps_shown(tab: BrowserTab) -> List<Text> {
  places = tab.texts(css(".place strong"))
  places[1..places.size - 1].list()
}

// Reads the drawing as a person would: for each mark, its tag, the date above it and the place
// beside it.
pub fn marks_on(tab: BrowserTab, selector: Str = ".night") -> List<Text> {
  (dates, columns) = (tab.texts(css(".dates span")), tab.bounding_boxes(css(".dates > div")))
  (places, rows) = (tab.texts(css(".places span")), tab.bounding_boxes(css(".places > div")))
  tags = tab.texts(css(selector))
  var marks = List<Text>()
  for i, mark in tab.bounding_boxes(css(selector)) {
    (x, y) = (mark.x + mark.width / 2.0, mark.y + mark.height / 2.0)
    column = columns.find_where(it => it.x <= x < it.x + it.width) else panic("under no date")
    row = rows.find_where(it => it.y <= y < it.y + it.height) else panic("beside no place")
    marks.push("{tags[i]} {places[row]} {dates[column]}".trim())
  }

  marks
}

// Whether the button that saves is in a window of 1280 by 800, before any scrolling.
pub fn is_save_in_view(tab: BrowserTab) -> Bool {
  tab.resize(1280, 800)
  button = tab.bounding_box(css("#save-offer button"))
  tab.bounding_box(css("h1")).y > 0.0 and button.y > 0.0 and button.y + button.height <= 800.0
}

// Each screen that someone who is signed in can open, apart from Reroute, which needs a trip that
// has launched.
pub fn screen_addresses(trip_id: Str, camp_id: Str) -> List<Text> {
  [
    "/",
    "/plan?nights=2",
    "/plan?trip={trip_id}",
    "/trips",
    "/trips/{trip_id}",
    "/camps",
    "/camps/{camp_id}",
    "/river",
    "/people",
    "/account",
  ]
}

// Gives the small river something for each screen to show, and returns their addresses.
pub fn fill_every_screen(manager: TestClient) -> List<Text> {
  trip_id = reserve(manager, "W".repeat(60), 3, ["Birch", "Elm"])
  close_camp(manager, "Elm", 4, 5)
  screen_addresses(trip_id, camp_named(manager, "Elm").id)
}
