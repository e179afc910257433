// Which other camps a leader could pick for a night, and still have a chain within their limit.
import ../share/measures { Miles }
import ./chain { Site }

// `free` has the stages with every free camp, and `picked` has them with only the leader's pick
// where there is one. Returns a list for each night, which leaves the other nights' picks in force.
pub fn for_each_night(free: [List<Site>], picked: [List<Site>], limit: Miles) -> List<List<Site>> {
  require free.size == picked.size >= 2

  // These keep the sites that can be reached from the put-in, and those that lead to the take-out.
  var reached: List<List<Site>> = copy picked, leading: List<List<Site>> = copy picked
  for at in 1..picked.size {
    reached[at] = picked[at].filter(it => follows(it, reached[at - 1], limit))
  }

  for at in reverse 0..picked.size - 1 {
    leading[at] = picked[at].filter(it => leads_to(it, leading[at + 1], limit))
  }

  List.filled_by(free.size - 2, night => {
    free[night + 1].filter(
      it => follows(it, reached[night], limit) and leads_to(it, leading[night + 2], limit)
    )
  })
}

fn follows(site: Site, earlier: [Site], limit: Miles) -> Bool {
  earlier.any(from => 0 < site.mile - from.mile <= limit)
}

fn leads_to(site: Site, later: [Site], limit: Miles) -> Bool {
  later.any(to => 0 < to.mile - site.mile <= limit)
}
