fn is_accepted(miles: [Int], limit: Int, nights: Int? = none) -> Bool {
  stops = miles.map(mile => Stop { camp_id: "{mile}", name: "Camp", mile: Miles(mile) })
  route = Route {
    put_in: Place { name: "Top", mile: 5 },
    stops,
    take_out: Place { name: "Bottom", mile: 35 },
  }

  launch = Date { year: 2027, month: 3, day: 1 }
  route.answers(Request {
    launch,
    people: 8,
    nights: nights else miles.size,
    daily_limit: Miles(limit),
  })
}

test "a day may be exactly as long as the limit" { expect is_accepted([15, 25], limit: 10) }

test "no day may be longer, whether it's the first, the last or one in between" {
  expect not is_accepted([17, 26], limit: 11)
  expect not is_accepted([14, 23], limit: 11)
  expect not is_accepted([14, 26], limit: 11)
}

test "every day has to go downstream" {
  expect not is_accepted([25, 15], limit: 99)
  expect not is_accepted([15, 15], limit: 99)
  expect not is_accepted([each(4, 5, 35, 36)], limit: 99)
}

test "there has to be a camp for each night" {
  expect not is_accepted([15, 25], limit: 99, nights: each(1, 3))
}
