// Ties the search's stages and sites to the book's camps, so that what's proved of a chain is true
// of a route.
part of search

// ## What each of the search's steps gives

// Whether the search was set up from this book, for a trip that has gone downstream so far.
pub spec fn Search.is_of(self, db: State) -> Bool {
  db.river == @river and access.lists_every_camp(db, @camps) and every night in 0..@slept.size {
    @slept[night].mile > if night == 0 { @river.put_in.mile } else { @slept[night - 1].mile }
  }
}

pub spec fn Search.wish(self, request: Request) -> Wish {
  Wish { request, picks: @picks, own_trip: @own_trip, slept: @slept }
}

spec fn Search.site_at(self, at: Int) -> Site {
  Site { id: at, mile: @camps[at].1.mile, capacity: @camps[at].1.capacity }
}

spec fn Search.can_stay(self, db: State, camp_id: Str, night: Date, people: Int) -> Bool {
  availability.can_be_had(db, camp_id, night, people, @own_trip)
    and every stop in @slept { stop.camp_id != camp_id }
}

spec fn Search.are_free_sites(self, db: State, night: Date, people: Int, sites: [Site]) -> Bool {
  every site in sites {
    0 <= site.id < @camps.size
      and site == @site_at(site.id)
      and @can_stay(db, @camps[site.id].0, night, people)
  }
    and every at in 0..@camps.size {
      if @can_stay(db, @camps[at].0, night, people) { sites.has(@site_at(at)) }
    }
}

pub spec fn Search.are_free_stages(
  self,
  db: State,
  request: Request,
  stages: [List<Site>],
) -> Bool {
  left = request.nights - @slept.size
  left >= 0
    and stages.size == left + 2
    and stages[0] == [landing(@start())]
    and stages[left + 1] == [landing(@river.take_out)]
    and every night in 0..left {
      @are_free_sites(db, request.night(@slept.size + night), request.people, stages[night + 1])
    }
}

spec fn Search.keeps_picks(self, free: [List<Site>], picked: [List<Site>]) -> Bool {
  picked.size == free.size and every at in 0..free.size {
    if at == 0 or at == free.size - 1 {
      picked[at] == free[at]
    } else {
      every site: Site {
        picked[at].has(site) == (free[at].has(site) and @is_picked(at - 1, site))
      }
    }
  }
}

spec fn Search.is_picked(self, night: Int, site: Site) -> Bool {
  offers.is_picked(@picks, @slept.size + night, @camps.get(site.id)?.0 else "")
}

spec fn Search.is_route_of(self, sites: [Site], route: Route) -> Bool {
  route.put_in == @river.put_in
    and route.take_out == @river.take_out
    and route.stops.size == @slept.size + sites.size - 2
    and sites.size >= 2
    and every night in 0..@slept.size { route.stops[night] == @slept[night] }
    and every night in @slept.size..route.stops.size {
      @camps.get(sites[night - @slept.size + 1].id) is some((camp_id, camp))
        and route.stops[night] == Stop { camp_id, name: camp.name, mile: camp.mile }
    }
}

// ## Every chain is a route that the leader could have, so an offer is free

proof fn chain_is_a_route(
  search: Search,
  db: State,
  request: Request,
  free: [List<Site>],
  stages: [List<Site>],
  sites: [Site],
  route: Route,
  limit: Miles,
) {
  require search.is_of(db)
    and search.are_free_stages(db, request, free)
    and search.keeps_picks(free, stages)
  require chain.is_chain(stages, sites, limit) and search.is_route_of(sites, route)

  spec slept = search.slept.size
  claim search.wish(request).allows(db, route) and route.floats_on_within(slept, limit)

  prove every night in slept..request.nights {
    stages[night - slept + 1].has(sites[night - slept + 1])
  }

  prove every night in slept..request.nights {
    at = night - slept + 1
    free[at].has(sites[at]) and search.is_picked(at - 1, sites[at])
  }

  prove every night in slept..request.nights {
    search.are_free_sites(db, request.night(night), request.people, free[night - slept + 1])
  }

  // Each of the route's places is at the same mile as the chain's site.
  prove every day in slept..=request.nights + 1 { route.mile_at(day) == sites[day - slept].mile }
  prove route.floats_on_within(slept, limit)
  prove availability.is_on_the_map(db, route, slept)
}

spec fn Search.route_along(self, sites: [Site]) -> Route {
  stops = sites[1..sites.size - 1].map(site => @stop_for(site))
  Route { put_in: @river.put_in, stops, take_out: @river.take_out }
}

// The sites of a chain are always camps, so its proof never meets the made-up stop.
spec fn Search.stop_for(self, site: Site) -> Stop {
  (camp_id, camp) = @camps.get(site.id) else return Stop { camp_id: "", name: "None", mile: 0 }
  Stop { camp_id, name: camp.name, mile: camp.mile }
}

proof fn chains_are_routes(
  search: Search,
  db: State,
  request: Request,
  free: [List<Site>],
  stages: [List<Site>],
) {
  require search.is_of(db)
    and search.are_free_stages(db, request, free)
    and search.keeps_picks(free, stages)
  require search.slept.is_empty()
  claim every sites: List<Site>, limit: Miles {
    if chain.is_chain(stages, sites, limit) {
      any route: Route { search.wish(request).is_met_by(db, route, limit) }
    }
  } by {
    chain_is_a_route(search, db, request, free, stages, sites, search.route_along(sites), limit)
  }
}

// ## Every such route is a chain, so the search has missed none

spec fn Search.site_of(self, stop: Stop) -> Site {
  at = @camps.find_where(((id, _)) => id == stop.camp_id) else return landing(@river.put_in)
  @site_at(at)
}

spec fn Search.sites_of(self, route: Route) -> List<Site> {
  [landing(@start())]
    + route.stops[min(@slept.size, route.stops.size)..].map(stop => @site_of(stop))
    + [landing(route.take_out)]
}

proof fn route_is_a_chain(
  search: Search,
  db: State,
  request: Request,
  free: [List<Site>],
  stages: [List<Site>],
  route: Route,
  limit: Miles,
) {
  require search.is_of(db)
    and search.are_free_stages(db, request, free)
    and search.keeps_picks(free, stages)
  require search.wish(request).allows(db, route)
    and route.floats_on_within(search.slept.size, limit)
  claim limit > 0 and chain.is_chain(stages, search.sites_of(route), limit)

  spec sites = search.sites_of(route)
  spec slept = search.slept.size
  spec left = request.nights - slept
  prove sites.size == left + 2
  prove every night in 0..left {
    sites[night + 1] == search.site_of(route.stops[slept + night])
  }

  prove every night in 0..left {
    site = sites[night + 1]
    0 <= site.id < search.camps.size
      and site == search.site_at(site.id)
      and search.camps[site.id].0 == route.stops[slept + night].camp_id
      and site.mile == route.stops[slept + night].mile
  }

  prove every night in 0..left { free[night + 1].has(sites[night + 1]) }
  prove every night in 0..left { stages[night + 1].has(sites[night + 1]) }
  prove every day in 0..sites.size { sites[day].mile == route.mile_at(slept + day) }
}

proof fn routes_are_chains(
  search: Search,
  db: State,
  request: Request,
  free: [List<Site>],
  stages: [List<Site>],
) {
  require search.is_of(db)
    and search.are_free_stages(db, request, free)
    and search.keeps_picks(free, stages)
  claim every route: Route, limit: Miles {
    if search.wish(request).allows(db, route) and route.floats_on_within(search.slept.size, limit) {
      limit > 0 and chain.is_chain(stages, search.sites_of(route), limit)
    }
  } by {
    route_is_a_chain(search, db, request, free, stages, route, limit)
  }
}

// ## The gentlest way on also needs the least limit for the whole trip

proof fn gentlest_rest_is_best(
  search: Search,
  db: State,
  request: Request,
  route: Route,
  longest: Miles,
  least_limit: Miles,
) {
  spec wish = search.wish(request)
  spec slept = search.slept.size

  require search.is_of(db) and wish.allows(db, route) and route.floats_on_within(slept, longest)
  require every rival: Route, limit: Miles {
    if wish.allows(db, rival) and rival.floats_on_within(slept, limit) { longest <= limit }
  }

  require every limit: Miles {
    if route.floats_within(limit) { least_limit <= limit and route.floats_within(least_limit) }
  }

  claim wish.is_met_by(db, route, least_limit)
  claim wish.goes_on_best_by(db, route)
  claim wish.needs(db, least_limit)

  prove route.floats_within(3_000)
  prove every rival: Route, limit: Miles {
    if wish.is_met_by(db, rival, limit) { route.floats_within(limit) }
  } by {
    prove rival.floats_on_within(slept, limit)
    prove every day in 0..=slept { rival.mile_at(day) == route.mile_at(day) }
  }
}
