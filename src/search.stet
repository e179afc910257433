// Searches the book for a route. It works out which camps are free each night, has chain.stet
// choose among them, and says why if there's no offer. A reroute is the same search, for a trip
// that has already slept some of its nights.
part search_proof

import time { Date }
import ../share/booking { Booking, Request, Route, Stop }
import ../share/calendar { CalendarDay, days_after }
import ../share/measures { Miles, Place }
import ./access
import ./availability
import ./chain { Chain, Site }
import ./offers { Wish }
import ./state { Camp, River, State }
import ./swaps

// `too_far` and `no_chain` are true of every free chain, and not just of those with the picks.
pub type Outcome =
  | offer(Booking)
  | too_far(Miles)       // Even the gentlest chain has a day of this length.
  | full_night(Date)     // No camp that holds the group is free on this night.
  | pick_not_free(Date)  // The camp that was picked for this night can't be had.
  | no_chain             // Each night has a free camp, but they aren't in downstream order.
  | bad_launch(Text)
  | too_many_nights  // A reroute would make the whole trip too long.
  // The least limit that would do with the picks, if any would, and the lower one without them.
  | picks_in_the_way(with_picks: Miles?, without: Miles)

// How the same trip would go on another date. `longest_day` is none if it has no chain then.
pub data OtherLaunch { key launch: CalendarDay, longest_day: Miles? }

// A site's id is its camp's position in `camps`.
pub data Search {
  river: River,
  camps: List<(Text, Camp)>,
  own_trip: Text?,
  picks: List<Text>,
  slept: List<Stop> = [],  // The search starts from the last of these, or else from the put-in.
}

// `free` is from `free_stages`, so `db` is only there for the claims.
pub fn Search.offer_or_reason(self, db: State, free: [List<Site>], request: Request) -> Outcome {
  proved require @is_of(db) and @are_free_stages(db, request, free)
  claim @wish(request).comes_to(db, result)

  // Nobody is turned away while there's a route that would suit them. The claim above would miss
  // that if a reason were made too easy to give, both here and in `comes_to`.
  claim every route: Route {
    if @wish(request).is_met_by(db, route, request.daily_limit) { result is :offer(_) }
  }

  stages = @keeping_picks(free)
  if stages.find_where(stage => stage.is_empty()) is some(at) {
    night = request.night(@slept.size + at - 1)
    return if free[at].is_empty() { :full_night(night) } else { :pick_not_free(night) }
  }

  gentlest = @gentlest_route(db, free, request)
  if gentlest is some(route) and route.longest_day() <= request.daily_limit {
    return :offer(Booking { request, route })
  }

  @blame_picks_or_river(db, free, request, with_picks: gentlest?.longest_day())
}

// Each night has a camp, but there's no route within the limit. `with_picks` is the least limit
// that would do, if any would.
fn Search.blame_picks_or_river(
  self,
  db: State,
  free: [List<Site>],
  request: Request,
  with_picks: Miles?,
) -> Outcome {
  proved require @is_of(db) and @are_free_stages(db, request, free)
  proved require @wish(request).has_least_limit(db, with_picks)
  proved require if with_picks is some(miles) { miles > request.daily_limit }
  claim @wish(request).comes_to(db, result)

  without_picks = if @picks.all(pick => pick == "") {
    with_picks
  } else {
    @least_limit_without_picks(db, free, request)
  }

  prove @wish(request).without_picks().has_least_limit(db, without_picks)
  least = without_picks else return :no_chain
  if with_picks is some(miles) and miles <= least { return :too_far(miles) }
  :picks_in_the_way(with_picks, least)
}

fn Search.least_limit_without_picks(
  self,
  db: State,
  free: [List<Site>],
  request: Request,
) -> Miles? {
  proved require @is_of(db) and @are_free_stages(db, request, free)
  claim @wish(request).without_picks().has_least_limit(db, result)

  unpicked = Search { ..self, picks: [] }
  prove identical(unpicked.wish(request), @wish(request).without_picks())
  unpicked.gentlest_route(db, free, request)?.longest_day()
}

// It has the picks, and may be over the request's limit.
fn Search.gentlest_route(self, db: State, free: [List<Site>], request: Request) -> Route? {
  proved require @is_of(db) and @are_free_stages(db, request, free)
  spec wish = @wish(request)
  claim if result is some(route) {
    wish.is_met_by(db, route, route.longest_day())
      and wish.needs(db, route.longest_day())
      and wish.goes_on_best_by(db, route)
  } else {
    wish.is_hopeless(db)
  }

  stages = @keeping_picks(free)
  proof routes_are_chains(self, db, request, free, stages)
  found = try chain.gentlest(stages)
  route = @route_of(found)
  proof chain_is_a_route(
    self, db, request, free, stages, found.sites, route, found.cost.longest_day,
  )

  // The limit also covers the days that have been floated, which the search knows nothing of.
  proof gentlest_rest_is_best(self, db, request, route, found.cost.longest_day, route.longest_day())
  route
}

pub fn Search.swaps(self, free: [List<Site>], request: Request) -> List<List<Stop>> {
  nights = swaps.for_each_night(free, @keeping_picks(free), request.daily_limit)
  nights.map(sites => sites.map(site => @stop_at(site)))
}

// Seven launch dates, with the request's in the middle unless some of those have passed.
pub fn Search.week_around(self, db: State, request: Request, today: Date) -> List<OtherLaunch> {
  proved require @is_of(db) and @slept.is_empty()
  claim every other in result { @wish(request).would_go_like(db, other) }

  first = max(days_after(request.launch, -3), today)
  var week = List<OtherLaunch>()
  for offset in 0..7 {
    launch = CalendarDay.of(days_after(first, offset)) else break
    if availability.launch_problem(launch, today) is not none { break }
    longest_day = @least_limit_with_picks(db, Request { ..request, launch })
    week.push(OtherLaunch { launch, longest_day })
  }

  week
}

// It needs no route, so it spares the second search that settles ties.
fn Search.least_limit_with_picks(self, db: State, request: Request) -> Miles? {
  proved require @is_of(db) and @slept.is_empty()
  claim @wish(request).has_least_limit(db, result)

  free = @free_stages(db, request)
  spec before_picks = free
  stages = @keeping_picks(free)
  proof routes_are_chains(self, db, request, before_picks, stages)
  proof chains_are_routes(self, db, request, before_picks, stages)
  chain.shortest_longest_day(stages)
}

// The start, each night's free camps and the take-out, as chain.stet wants them.
pub fn Search.free_stages(self, db: State, request: Request) -> List<List<Site>> {
  require @slept.size <= request.nights
  claim @are_free_stages(db, request, result)

  var stages: List<List<Site>> = [[landing(@start())]]
  for index in @slept.size..request.nights {
    stages.push(@free_sites(db, request.night(index), request.people))
  }

  stages.push([landing(@river.take_out)])
  stages
}

fn Search.free_sites(self, db: State, night: Date, people: Int) -> List<Site> {
  claim @are_free_sites(db, night, people, result)

  var sites = List<Site>()
  for at, (id, camp) in @camps {
    if availability.is_free(db, id, night, people, @own_trip)
        and not @slept.any(it => it.camp_id == id) {
      sites.push(Site { id: at, mile: camp.mile, capacity: camp.capacity })
    }
  }

  sites
}

fn Search.keeping_picks(self, take stages: List<List<Site>>) -> List<List<Site>> {
  claim @keeps_picks(old stages, result)

  for night in 0..min(@picks.size - @slept.size, stages.size - 2) {
    pick = @picks[@slept.size + night]
    if not pick.is_empty() { stages[night + 1].retain(site => @camps[site.id].0 == pick) }
  }

  stages
}

fn Search.start(self) -> Place {
  last = @slept.last() else return @river.put_in
  Place { name: last.name, mile: last.mile }
}

// Every chain has the same two landings, so the search never goes by their id or their size.
fn landing(place: Place) -> Site { Site { id: -1, mile: place.mile, capacity: 1 } }

fn Search.route_of(self, found: Chain) -> Route {
  claim @is_route_of(found.sites, result)

  stops = @slept + found.sites[1..found.sites.size - 1].map(site => @stop_at(site))
  Route { put_in: @river.put_in, stops, take_out: @river.take_out }
}

fn Search.stop_at(self, site: Site) -> Stop {
  (camp_id, camp) = @camps[site.id]
  Stop { camp_id, name: camp.name, mile: camp.mile }
}
