// The sample river, with Ann's trip Scouts on it. It's just after 2 in the morning there when a
// scene starts.
import calls { Seen }
import test_tabs { BrowserTab }
import time
import server/scenarios { TestClient }
import ../share/booking { Booking, DailyLimit, Request, Route, Stop }
import ../share/measures { Name, People }
import ./planner { Inquiry }
import ./river
import ./sample
import ./test_calls { camp_named, march, wait_until_march }
import ./test_people { invited }
import ./trips { RerouteOffer }

pub const scouts_camps: List<Text> = ["Big Pine", "Otter Bar", "Survivor's Beach", "Miner's Cabin"]

// Mo is a manager, and Ann and Bo are leaders. `scouts` is the id of Ann's trip.
pub data Outfit { mo: TestClient, ann: TestClient, bo: TestClient, scouts: Text }

// Scouts launches on March 2, and its days are 16.4, 18.8, 19.4, 16.3 and 13.1 miles.
pub fn open_sample() -> Outfit {
  (mo, ann, bo) = (invited("mo", :manager), invited("ann"), invited("bo"))
  mo.send(Server.sample.load())
  scouts = reserve_at(ann, "Scouts", march(2), scouts_camps)
  Outfit { mo, ann, bo, scouts }
}

pub fn reserve_at(
  leader: TestClient,
  name: Name,
  launch: time.Date,
  camp_names: [Text],
  people: People = 16,
  daily_limit: DailyLimit = 22,
) -> Text {
  picks = camp_names.map(it => camp_named(leader, it).id)
  inquiry = Inquiry { launch, people, nights: picks.size, daily_limit, picks }
  some(:offer(booking)) = leader.send(Server.planner.plan(inquiry))?.outcome else never
  leader.send(Server.trips.reserve(Seen.of(booking), name))
}

pub fn camps_of(booking: Booking) -> List<Text> { booking.route.stops.map(stop => Text(stop.name)) }

pub fn Outfit.trip(self) -> trips.Trip { @bo.send(Server.trips.one(@scouts)) }

// Makes up an offer for Scouts, which keeps its first nights and then stays at these camps.
pub fn made_up_offer(
  outfit: Outfit,
  kept: Int,
  camp_names: [Str],
  daily_limit: DailyLimit = 22,
) -> RerouteOffer {
  trip = outfit.trip()
  Booking { request, route } = trip.booking
  stops = route.stops[..kept] + camp_names.map(name => {
    listed = camp_named(outfit.mo, name)
    Stop { camp_id: listed.id, name: listed.camp.name, mile: listed.camp.mile }
  })

  RerouteOffer {
    trip_id: trip.id,
    date: outfit.mo.send(Server.river.overview()).today,
    earlier_reroutes: trip.reroutes.size,
    booking: Booking {
      request: Request { ..request, nights: stops.size, daily_limit },
      route: Route { ..route, stops },
    },
  }
}

pub fn by_cottonwood(outfit: Outfit) -> RerouteOffer {
  made_up_offer(outfit, kept: 3, ["Cottonwood"])
}

// Ann's screen, once she has pressed Change.
pub fn open_change(outfit: Outfit) -> BrowserTab {
  tab = outfit.ann.open_tab("/trips/{outfit.scouts}")
  tab.click("Change")
  tab
}

// Mo's screen, once he has pressed Reroute on this day of March.
pub fn open_reroute(outfit: Outfit, day: Int) -> BrowserTab {
  wait_until_march(outfit.mo, day)
  tab = outfit.mo.open_tab("/trips/{outfit.scouts}")
  tab.click("Reroute")
  tab
}
