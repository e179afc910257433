// What the scenes about trips share. A scene starts on Monday, March 1, 2027.
import calls { Seen }
import time { Date }
import server/scenarios { TestClient }
import ../share/booking { Booking, DailyLimit, Request, Route, Stop }
import ../share/measures { Name, People }
import ./camps { Camp, ListedCamp }
import ./river { open_river, test_river }
import ./trips

// The river runs from mile 0 to mile 40.
const test_camps = [
  Camp { name: "Alder", mile: 8, capacity: 20 },
  Camp { name: "Birch", mile: 13, capacity: 10 },
  Camp { name: "Cedar", mile: 16, capacity: 20 },
  Camp { name: "Dogwood", mile: 22, capacity: 20 },
  Camp { name: "Elm", mile: 27.5, capacity: 20, remark: "Hot springs" },
  Camp { name: "Fir", mile: 33, capacity: 20 },
]

// Sets up the river and its camps, and returns its manager.
pub fn open_outfit() -> TestClient {
  manager = open_river()
  for camp in test_camps { _ = manager.send(Server.camps.add(camp)) }
  manager
}

pub fn march(day: Int) -> Date { Date.of(2027, 3, day) else panic("March has 31 days") }

pub fn camp_named(client: TestClient, name: Str) -> ListedCamp {
  copy (client.send(Server.camps.list()).first_where(it => it.camp.name == name) else never)
}

// A booking that launches on this day in March, and stays at these camps.
pub fn booking_at(
  client: TestClient,
  day: Int,
  camp_names: [Str],
  people: People = 8,
  daily_limit: DailyLimit = 30,
) -> Booking {
  stops = camp_names.map(name => {
    listed = camp_named(client, name)
    Stop { camp_id: listed.id, name: listed.camp.name, mile: listed.camp.mile }
  })

  Booking {
    request: Request { launch: march(day), people, nights: stops.size, daily_limit },
    route: Route { put_in: test_river.put_in, stops, take_out: test_river.take_out },
  }
}

// Reserves a trip, and returns its id.
pub fn reserve(
  leader: TestClient,
  name: Name,
  day: Int,
  camp_names: [Str],
  people: People = 8,
) -> Text {
  leader.send(Server.trips.reserve(Seen.of(booking_at(leader, day, camp_names, people)), name))
}

pub fn trip_names(client: TestClient) -> List<Text> {
  client.send(Server.trips.list(false)).map(trip => Text(trip.name))
}
