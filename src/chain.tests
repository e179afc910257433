import random

fn site(mile: Int, capacity: People = 10) -> Site { Site { id: 0, mile: Miles(mile), capacity } }

// The stages of a run from mile 0 to `end`, with the miles of each night's free camps.
fn run_to(end: Int, nights: List<List<Int>>) -> List<List<Site>> {
  var stages: List<List<Site>> = [[site(0)]]
  for miles in nights { stages.push(miles.map(mile => site(mile))) }
  stages.push([site(end)])
  stages
}

fn gentlest_miles(end: Int, nights: List<List<Int>>) -> List<Int>? {
  chain = try gentlest(run_to(end, nights))
  chain.sites.map(it => it.mile.to_int(:down))
}

test "the first and the last day count as much as the others" {
  expect gentlest_miles(30, [[2, 14, 28]]) == some([0, 14, 30])
  expect gentlest_miles(30, [[1, 9], [10, 21]]) == some([0, 9, 21, 30])
}

test "a chain never goes upstream or stays put, even if nothing else is free" {
  expect gentlest_miles(30, [[20], [10]]) is none
  expect gentlest_miles(30, [[15], [15]]) is none
  expect gentlest_miles(30, [[0, 30, 31]]) is none
}

test "a night with no free camp means that there's no chain" {
  expect gentlest_miles(30, [[10], [], [20]]) is none
  expect gentlest([]) is none
}

test "the camps can come in any order" {
  expect gentlest_miles(30, [[25, 10, 3], [28, 4, 20]]) == some([0, 10, 20, 30])
}

test "the days that aren't the longest are evened out" {
  expect gentlest_miles(40, [[2, 10, 19], [20]]) == some([0, 10, 20, 40])
}

test "of two camps at one mile, the smaller is taken" {
  stages: List<List<Site>> = [[site(0)], [site(5, 30), site(5, 12), site(5, 20)], [site(10)]]
  expect gentlest(stages) is some(chain) and chain.sites[1].capacity == 12
}

// ## A slow model, which tries every chain

fn every_way(stages: [List<Site>]) -> List<List<Site>> {
  var ways: List<List<Site>> = [[]]
  for stage in stages { ways = ways.flat_map(way => stage.map(next => way + [next])) }
  ways
}

// Returns the longest day, the sum of the squares and the room, if every day goes downstream.
fn score(way: [Site]) -> (Int, Int, Int)? {
  var longest = 0, squares = 0, room = 0
  for i in 1..way.size {
    tenths = way[i].mile.units - way[i - 1].mile.units
    if tenths <= 0 { return none }
    longest = max(longest, tenths)
    squares += tenths * tenths
    room += way[i].capacity
  }

  (longest, squares, room)
}

type Nights = Int where 1 <= it <= 4

test "the search finds what trying every chain would" (nights: Nights, seed: u32) {
  var rng = random.new(seed), stages: List<List<Site>> = [[site(0)]]
  for _ in 0..nights {
    stages.push(List.filled_by(rng.below(7), _ => site(rng.below(22), rng.below(3) + 1)))
  }

  stages.push([site(20)])
  ways = every_way(stages)
  best = ways.filter_map(way => score(way)).min()
  expect shortest_longest_day(stages)?.units == best?.0
  chain = gentlest(stages) else {
    expect best is none
    return
  }

  expect ways.has(chain.sites) and score(chain.sites) == best
}
