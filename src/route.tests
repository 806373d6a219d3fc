// `reach` has the furthest stop that a hop can get to from each stop but the last.
fn route_for(reach: [Int]) -> List<Size> { best(reach.size, (from, to) => to <= reach[from]) }

test route_for {
  [1]             => [0, 1]
  [3, 4, 4, 4]    => [0, 3, 4]
  [3, 4, 4, 3]    => [0, 2, 4]
  [3, 1, 5, 4, 5] => [0, 2, 5]
  [2, 4, 3, 5, 5] => [0, 2, 3, 5]
  [0, 2]          => fails Stranded { stop: 0 }
  [2, 3, 2, 3, 5] => fails Stranded { stop: 3 }
}

// Every route from stop 0, wherever it ends.
fn all_routes(reach: [Int]) -> List<List<Size>> {
  var routes: List<List<Size>> = [[0]]
  for to in 1..=reach.size {
    extended = routes.filter(route => to <= reach[route[route.size - 1]]).map(route => route + [to])
    routes.append(extended)
  }

  routes
}

fn compare_with_model(reach: [Int]) {
  routes = all_routes(reach)
  expected = routes.max_by(route => (route[route.size - 1], -route.size, route[..]))
    else panic("one route stays at stop 0")
  furthest = expected[expected.size - 1]
  if furthest == reach.size {
    expect route_for(reach) == expected
  } else {
    expect route_for(reach) fails Stranded { stop } and stop == furthest
  }
}

test "agrees with trying every route, for every row of up to eight stops" {
  last = each(1..8)
  var rows: List<List<Int>> = [[]]
  for from in 0..last {
    rows = rows.flat_map(row => List.filled_by(last - from + 1, hop => row + [from + hop]))
  }

  for reach in rows { compare_with_model(reach) }
}

test "each end of the hops that are tried crosses the row at most three times" {
  length = each(3, 40, 700)
  var previous = (0, 0), moved = 0
  _ = best(1000, (from, to) => {
    moved += (from - previous.0).abs() + (to - previous.1).abs()
    previous = (from, to)
    to - from <= if from % 3 == 0 { length } else { 1 }
  })

  expect moved <= 2 * 3 * 1000
}
