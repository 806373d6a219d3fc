// Finds the best way through a row of stops, which are numbered from 0. Each hop is one load.

// No route gets past this stop.
pub data Stranded { stop: Size }

// Returns the stops of a route from 0 to `last` with the fewest hops. Ties go to the longest first
// hop, then the longest second, and so on.
//
// If a hop is allowed, so must be every shorter one from the same stop. But a later stop may reach
// less far, so the longest hop isn't always the best. Each of the three passes moves both arguments
// of `can_hop` in just one direction, which lets the caller keep a running total.
pub fn best(last: Size, can_hop: fn(Size, Size) -> Bool) -> List<Size> {
  require last > 0
  claim if succeeds { result.first() == 0 and result.last() == last }

  hops = fewest_hops(last, can_hop)
  var route: List<Size> = [0]
  for stop in on_shortest_routes(hops, can_hop) {
    // A later stop replaces an earlier one as the end of the same hop.
    if can_hop(route[hops[stop] - 1], stop) {
      route.truncate(hops[stop])
      route.push(stop)
    }
  }

  route + [last]
}

// Returns the fewest hops that reach each stop. A later stop never takes fewer.
fn fewest_hops(last: Size, can_hop: fn(Size, Size) -> Bool) -> List<Size> {
  var hops: List<Size> = [0]
  for from in 0..last {
    while hops.size <= last and can_hop(from, hops.size) { hops.push(hops[from] + 1) }
    if hops.size == from + 1 { fail Stranded { stop: from } }
  }

  hops
}

// Returns, in order, the stops that any route with the fewest hops makes on its way. Such a stop
// can reach another that takes one more hop, and it's enough to try the earliest of those.
fn on_shortest_routes(hops: [Size], can_hop: fn(Size, Size) -> Bool) -> List<Size> {
  last = hops.size - 1
  var found = List<Size>(), target = last
  for stop in reverse 1..last {
    if hops[stop] < hops[stop + 1] { target = found.last() else last }
    if hops[stop] < hops[target] and can_hop(stop, target) { found.push(stop) }
  }

  found.reversed()
}
