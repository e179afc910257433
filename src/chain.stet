// The search for a chain of camps. It knows nothing of dates or trips, only of *stages*: the first
// has the put-in, then there's one for each night with the camps that are free, and the last has
// the take-out. A chain takes one site from each stage.
import ../share/measures { Miles, People, RiverMile }

// `id` means nothing to the search, and lets the caller tell which sites were chosen.
pub data Site { id: Int, mile: RiverMile, capacity: People }

// Costs compare field by field, so each field only settles ties in those before it.
pub data Cost {
  longest_day: Miles,
  unevenness: Int = 0,  // The sum of the days' squares, which is least when they're all alike.
  room: Int = 0,        // Taking small camps leaves the big ones for big groups.
}

pub Cost is Ordered

pub data Chain { sites: List<Site>, cost: Cost } where not sites.is_empty()

// Whether these sites, one from each stage, go downstream by no more than `limit` a day.
pub spec fn is_chain(stages: [List<Site>], sites: [Site], limit: Miles) -> Bool {
  sites.size == stages.size > 0 and starts_a_chain(stages, sites, limit)
}

spec fn starts_a_chain(stages: [List<Site>], sites: [Site], limit: Miles) -> Bool {
  sites.size <= stages.size
    and every i in 0..sites.size { stages[i].has(sites[i]) }
    and every i in 1..sites.size { 0 < sites[i].mile - sites[i - 1].mile <= limit }
}

// Returns the chain whose longest day is shortest, or none if there's no chain at all.
pub fn gentlest(stages: [List<Site>]) -> Chain? {
  claim if result is some(found) { is_chain(stages, found.sites, found.cost.longest_day) }
  claim every rival: List<Site>, limit: Miles {
    if limit >= 0 and is_chain(stages, rival, limit) {
      result is some(found) and found.cost.longest_day <= limit
    }
  }

  // Once one long day is unavoidable, every chain that stays within it is as gentle as any other.
  // A second search therefore starts from that length, and is left to even out the other days.
  cheapest(stages, free_up_to: try shortest_longest_day(stages))
}

pub fn shortest_longest_day(stages: [List<Site>]) -> Miles? {
  claim if result is some(miles) {
    any sites: List<Site> { is_chain(stages, sites, miles) }
  }

  claim every rival: List<Site>, limit: Miles {
    if limit >= 0 and is_chain(stages, rival, limit) { result is some(miles) and miles <= limit }
  }

  cheapest(stages, free_up_to: 0)?.cost.longest_day
}

// Works down the river a stage at a time, keeping only the cheapest chain to each site.
fn cheapest(stages: [List<Site>], free_up_to: Miles) -> Chain? {
  claim if result is some(found) { is_chain(stages, found.sites, found.cost.longest_day) }
  claim every rival: List<Site>, limit: Miles {
    if is_chain(stages, rival, limit) {
      result is some(found) and found.cost.longest_day <= max(limit, free_up_to)
    }
  }

  starts = try stages.first()
  var chains = starts.map(site => Chain { sites: [site], cost: Cost { longest_day: free_up_to } })
  for day in 1..stages.size {
    invariant every chain in chains {
      chain.sites.size == day and starts_a_chain(stages, chain.sites, chain.cost.longest_day)
    }

    invariant every rival: List<Site>, limit: Miles {
      if is_chain(stages, rival, limit) {
        any chain in chains {
          chain.end() == rival[day - 1].mile and chain.cost.longest_day <= max(limit, free_up_to)
        }
      }
    }

    chains = stages[day].filter_map(site => cheapest_to(site, chains))
  }

  chains.min_by(chain => chain.cost)
}

// Extends whichever of the chains gets to this site most cheaply.
fn cheapest_to(site: Site, chains: [Chain]) -> Chain? {
  claim if result is some(found) {
    any chain in chains {
      found.sites == chain.sites + [site] and chain.cost_to(site) == found.cost
    }
  }

  claim every chain in chains {
    if chain.end() < site.mile {
      result is some(found)
        and found.end() == site.mile
        and found.cost.longest_day <= max(chain.cost.longest_day, site.mile - chain.end())
    }
  }

  var best: (Size, Cost)? = none
  for at, chain in chains {
    cost = chain.cost_to(site) else continue
    if best is some((_, lowest)) and lowest <= cost { continue }
    best = (at, cost)
  }

  (at, cost) = try best
  Chain { sites: chains[at].sites + [site], cost }
}

fn Chain.end(self) -> RiverMile { @sites[@sites.size - 1].mile }

// What the chain would cost with one more day, or none if that day wouldn't go downstream.
fn Chain.cost_to(self, site: Site) -> Cost? {
  day: Miles = site.mile - @end()
  if day <= 0 { return none }

  Cost {
    longest_day: max(@cost.longest_day, day),
    unevenness: @cost.unevenness + day.units * day.units,
    room: @cost.room + site.capacity,
  }
}
