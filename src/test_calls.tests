// The calls that scenes make on any river. `Server.FILE.NAME(…)` makes the call that the page
// would. A client's `send` sends it and returns the result, or fails as it would on the page.
import calls { CallError, Edit, Seen }
import time { Date }
import server/scenarios { TestClient, wait }
import ./camps { Camp, ListedCamp }
import ./closures
import ./river { Settings }
import ./trips { RerouteOffer, Terms }

// A scene starts on Monday, March 1, 2027.
pub fn march(day: Int) -> Date { Date.of(2027, 3, day) else panic("March has 31 days") }

// Returns why the call was refused, or else "Saved". So does each helper whose name starts with
// try_.
fn answer_to(call: fn() fails CallError) -> Text {
  call() catch refusal { return refusal.message }
  "Saved"
}

// A refusal has to be one that the server meant, and not a broken rule or a panic.
pub fn is_accepted(call: fn() fails CallError) -> Bool {
  call() catch refusal {
    expect refusal.kind is :invalid | :forbidden
    return false
  }

  true
}

pub fn wait_until_march(client: TestClient, day: Int) {
  wait(24h * (day - client.send(Server.river.overview()).today.day))
}

// ## The river and its camps

pub fn save_river(client: TestClient, settings: Settings) {
  current = client.send(Server.river.overview()).settings
  _ = client.send(Server.river.save(Edit.of(current, some(copy settings))))
}

pub fn try_zone(manager: TestClient, time_zone: Str) -> Text {
  settings = manager.send(Server.river.overview()).settings else never
  answer_to(() => save_river(manager, Settings { ..settings, time_zone }))
}

pub fn camp_named(client: TestClient, name: Str) -> ListedCamp {
  copy (client.send(Server.camps.list()).first_where(it => it.camp.name == name) else never)
}

pub fn edit_camp(manager: TestClient, name: Str, change: fn(edit Camp)) {
  ListedCamp { id, camp } = camp_named(manager, name)
  var edited = copy camp
  change(edit edited)
  _ = manager.send(Server.camps.update(id, Edit.of(camp, edited)))
}

// The nights are days of March.
pub fn close_camp(manager: TestClient, name: Str, first: Int, last: Int) {
  manager.send(
    Server.closures.close(camp_named(manager, name).id, march(first), march(last), "Fire")
  )
}

// ## Trips

pub fn trip_names(client: TestClient) -> List<Text> {
  client.send(Server.trips.list(false)).map(trip => Text(trip.name))
}

pub fn terms_of(client: TestClient, id: Str) -> Seen<Terms> {
  Seen.of(Terms { id, booking: client.send(Server.trips.one(id)).booking })
}

pub fn cancel(client: TestClient, id: Str) {
  client.send(Server.trips.cancel(terms_of(client, id)))
}

pub fn try_restore(client: TestClient, id: Str) -> Text {
  terms = terms_of(client, id)
  answer_to(() => client.send(Server.trips.restore(terms)))
}

pub fn try_reroute(client: TestClient, offer: RerouteOffer) -> Text {
  answer_to(() => client.send(Server.trips.reroute(Seen.of(offer))))
}
