// A small river, on which a scene can work out each answer by hand.
import calls { Seen }
import server/scenarios { TestClient }
import ../share/booking { Booking, DailyLimit, Request, Route, Stop }
import ../share/measures { Name, People, Place, RiverMile }
import ./camps { Camp }
import ./river { Settings }
import ./test_calls { camp_named, march, save_river }
import ./test_people { signed_in }
import ./trips

pub const test_river = Settings {
  name: "Test River",
  put_in: Place { name: "Top Bridge", mile: 0 },
  take_out: Place { name: "Low Ferry", mile: 40 },
  time_zone: "America/Denver",
}

pub fn with_take_out(mile: RiverMile) -> Settings {
  Settings { ..test_river, take_out: Place { name: "Low Ferry", mile } }
}

const test_camps = [
  Camp { name: "Alder", mile: 8, capacity: 20 },
  Camp { name: "Birch", mile: 13, capacity: 10 },
  Camp { name: "Cedar", mile: 16, capacity: 20 },
  Camp { name: "Dogwood", mile: 22, capacity: 20 },
  Camp { name: "Elm", mile: 27.5, capacity: 20, remark: "Hot springs" },
  Camp { name: "Fir", mile: 33, capacity: 20 },
]

// Sets up a river of 40 miles with no camps, and returns its manager.
pub fn open_river() -> TestClient {
  manager = signed_in("admin")
  save_river(manager, test_river)
  manager
}

// Sets up the river and its camps, and returns its manager.
pub fn open_outfit() -> TestClient {
  manager = open_river()
  for camp in test_camps { _ = manager.send(Server.camps.add(camp)) }
  manager
}

// A booking that launches on this day in March, and stays at these camps.
pub fn booking_at(
  client: TestClient,
  day: Int,
  camp_names: [Str],
  people: People = 8,
  daily_limit: DailyLimit = 30,
) -> Booking {
  stops = camp_names.map(name => {
    listed = camp_named(client, name)
    Stop { camp_id: listed.id, name: listed.camp.name, mile: listed.camp.mile }
  })

  Booking {
    request: Request { launch: march(day), people, nights: stops.size, daily_limit },
    route: Route { put_in: test_river.put_in, stops, take_out: test_river.take_out },
  }
}

// Reserves a trip, and returns its id.
pub fn reserve(
  leader: TestClient,
  name: Name,
  day: Int,
  camp_names: [Str],
  people: People = 8,
) -> Text {
  leader.send(Server.trips.reserve(Seen.of(booking_at(leader, day, camp_names, people)), name))
}
