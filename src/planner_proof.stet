// Ties the search's stages and sites to the book's camps, so that what's proved of a chain is true
// of a route.
part of planner

// ## What each of the planner's steps gives

// Whether the search was set up from this book.
spec fn Search.is_of(self, db: State) -> Bool {
  db.river == @river and access.lists_every_camp(db, @camps)
}

spec fn Search.wish(self, request: Request) -> Wish {
  Wish { request, picks: @picks, own_trip: @own_trip }
}

spec fn Search.site_at(self, at: Int) -> Site {
  Site { id: at, mile: @camps[at].1.mile, capacity: @camps[at].1.capacity }
}

spec fn Search.are_free_sites(self, db: State, night: Date, people: Int, sites: [Site]) -> Bool {
  every site in sites {
    0 <= site.id < @camps.size
      and site == @site_at(site.id)
      and availability.can_be_had(db, @camps[site.id].0, night, people, @own_trip)
  }
    and every at in 0..@camps.size {
      if availability.can_be_had(db, @camps[at].0, night, people, @own_trip) {
        sites.has(@site_at(at))
      }
    }
}

spec fn Search.are_free_stages(self, db: State, request: Request, stages: [List<Site>]) -> Bool {
  stages.size == request.nights + 2
    and stages[0] == [landing(@river.put_in)]
    and stages[request.nights + 1] == [landing(@river.take_out)]
    and every night in 0..request.nights {
      @are_free_sites(db, request.night(night), request.people, stages[night + 1])
    }
}

spec fn Search.keeps_picks(self, free: [List<Site>], picked: [List<Site>]) -> Bool {
  picked.size == free.size and every at in 0..free.size {
    if at == 0 or at == free.size - 1 {
      picked[at] == free[at]
    } else {
      every site: Site {
        picked[at].has(site) == (free[at].has(site) and @is_picked(at - 1, site))
      }
    }
  }
}

spec fn Search.is_picked(self, night: Int, site: Site) -> Bool {
  offers.is_picked(@picks, night, @camps.get(site.id)?.0 else "")
}

spec fn Search.is_route_of(self, sites: [Site], route: Route) -> Bool {
  route.put_in == @river.put_in
    and route.take_out == @river.take_out
    and route.stops.size == sites.size - 2
    and every night in 0..route.stops.size {
      @camps.get(sites[night + 1].id) is some((camp_id, camp))
        and route.stops[night] == Stop { camp_id, name: camp.name, mile: camp.mile }
    }
}

// ## Every chain is a route that the leader could have, so an offer is free

proof fn chain_is_a_route(
  search: Search,
  db: State,
  request: Request,
  free: [List<Site>],
  stages: [List<Site>],
  sites: [Site],
  route: Route,
  limit: Miles,
) {
  require search.is_of(db)
    and search.are_free_stages(db, request, free)
    and search.keeps_picks(free, stages)
  require chain.is_chain(stages, sites, limit) and search.is_route_of(sites, route)
  claim search.wish(request).is_met_by(db, route, limit)

  prove every night in 0..request.nights { stages[night + 1].has(sites[night + 1]) }
  prove every night in 0..request.nights {
    free[night + 1].has(sites[night + 1]) and search.is_picked(night, sites[night + 1])
  }

  // Each of the route's places is at the same mile as the chain's site.
  prove every day in 0..sites.size { route.mile_at(day) == sites[day].mile }
  prove route.floats_within(limit)
  prove availability.is_on_the_map(db, route, slept: 0)
}

spec fn Search.route_along(self, sites: [Site]) -> Route {
  stops = sites[1..sites.size - 1].map(site => @stop_for(site))
  Route { put_in: @river.put_in, stops, take_out: @river.take_out }
}

// The sites of a chain are always camps, so its proof never meets the made-up stop.
spec fn Search.stop_for(self, site: Site) -> Stop {
  (camp_id, camp) = @camps.get(site.id) else return Stop { camp_id: "", name: "None", mile: 0 }
  Stop { camp_id, name: camp.name, mile: camp.mile }
}

proof fn chains_are_routes(
  search: Search,
  db: State,
  request: Request,
  free: [List<Site>],
  stages: [List<Site>],
) {
  require search.is_of(db)
    and search.are_free_stages(db, request, free)
    and search.keeps_picks(free, stages)
  claim every sites: List<Site>, limit: Miles {
    if chain.is_chain(stages, sites, limit) {
      any route: Route { search.wish(request).is_met_by(db, route, limit) }
    }
  } by {
    chain_is_a_route(search, db, request, free, stages, sites, search.route_along(sites), limit)
  }
}

// ## Every such route is a chain, so the search has missed none

spec fn Search.site_of(self, stop: Stop) -> Site {
  at = @camps.find_where(((id, _)) => id == stop.camp_id) else return landing(@river.put_in)
  @site_at(at)
}

spec fn Search.sites_of(self, route: Route) -> List<Site> {
  [landing(route.put_in)] + route.stops.map(stop => @site_of(stop)) + [landing(route.take_out)]
}

proof fn route_is_a_chain(
  search: Search,
  db: State,
  request: Request,
  free: [List<Site>],
  stages: [List<Site>],
  route: Route,
  limit: Miles,
) {
  require search.is_of(db)
    and search.are_free_stages(db, request, free)
    and search.keeps_picks(free, stages)
  require search.wish(request).is_met_by(db, route, limit)
  claim limit > 0 and chain.is_chain(stages, search.sites_of(route), limit)

  spec sites = search.sites_of(route)
  prove sites.size == request.nights + 2
  prove every night in 0..request.nights {
    site = sites[night + 1]
    0 <= site.id < search.camps.size
      and site == search.site_at(site.id)
      and search.camps[site.id].0 == route.stops[night].camp_id
      and site.mile == route.stops[night].mile
  }

  prove every night in 0..request.nights { free[night + 1].has(sites[night + 1]) }
  prove every night in 0..request.nights { stages[night + 1].has(sites[night + 1]) }
}

proof fn routes_are_chains(
  search: Search,
  db: State,
  request: Request,
  free: [List<Site>],
  stages: [List<Site>],
) {
  require search.is_of(db)
    and search.are_free_stages(db, request, free)
    and search.keeps_picks(free, stages)
  claim every route: Route, limit: Miles {
    if search.wish(request).is_met_by(db, route, limit) {
      limit > 0 and chain.is_chain(stages, search.sites_of(route), limit)
    }
  } by {
    route_is_a_chain(search, db, request, free, stages, route, limit)
  }
}
