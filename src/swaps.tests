import random

type Nights = Int where 1 <= it <= 4

fn site(mile: Int) -> Site { Site { id: 0, mile: Miles(mile), capacity: 1 } }

test "a camp is listed exactly when picking it would leave a chain" (nights: Nights, seed: u32) {
  var rng = random.new(seed), free: List<List<Site>> = [[site(0)]]
  for _ in 0..nights {
    free.push(List.filled_by(rng.below(8) + 1, _ => site(rng.below(20))))
  }

  free.push([site(20)])

  var picked = copy free
  for edit stage in picked {
    if rng.below(4) == 0 { stage.truncate(1) }
  }

  limit = Miles(rng.below(10) + 5)
  for night, listed in for_each_night(free, picked, limit) {
    workable = free[night + 1].filter(candidate => {
      var stages = copy picked
      stages[night + 1] = [candidate]
      chain.shortest_longest_day(stages) is some(miles) and miles <= limit
    })

    expect listed == workable
  }
}
