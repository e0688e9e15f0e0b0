// Chooses which turns of the running sum become cuts. Places and lengths are counts of readings.
import ./cumulative { is_turn }
import ./units { Roughness, max_readings }

// Whether these places run from the start of a road to its end, and leave no piece too short.
pub spec fn is_division(places: [Int], size: Int, shortest: Int) -> Bool {
  places.size >= 2
    and places[0] == 0
    and places[places.size - 1] == size
    and (every place in places { 0 <= place <= size })
    and (every at in 1..places.size { places[at] - places[at - 1] >= min(shortest, size) })
}

// What holds of neighbors holds of any two places.
pub proof fn all_are_apart(places: [Int], size: Int, shortest: Int) {
  require is_division(places, size, shortest) and size >= 1 and shortest >= 1
  claim every later in 0..places.size {
    every at in 0..later { places[later] - places[at] >= min(shortest, size) }
  }
}

// Cuts the road between each edge and the next about its own mean. Returns the edges and those
// cuts, in order.
pub fn subdivide(readings: [Roughness], edges: [Int], shortest: Int) -> List<Int> {
  require 1 <= readings.size <= max_readings and shortest >= 1
  proved require is_division(edges, readings.size, shortest)
  claim is_division(result, readings.size, shortest)
  claim every edge in edges { result.has(edge) }
  claim if edges.size == 2 { result == boundaries(readings, shortest) }
  claim never panics

  // **Only at turns, and at every turn that fits,** of each piece's own running sum.
  claim every at in 1..edges.size {
    is_cut_at_turns(readings, edges[at - 1], edges[at], result, shortest)
  }

  proof all_are_apart(edges, readings.size, shortest)
  var places: List<Int> = [0]
  for at in 1..edges.size {
    invariant every done in 1..at {
      is_cut_at_turns(readings, edges[done - 1], edges[done], places, shortest)
    }

    invariant places.size >= at and places[0] == 0 and places[places.size - 1] == edges[at - 1]
    invariant places.size <= edges[at - 1] + 1
    invariant every place in places { 0 <= place <= edges[at - 1] }

    invariant every done in 0..at { places.has(edges[done]) }
    invariant if at == 1 { places == [0] }
    invariant if at == 2 and edges.size == 2 { places == boundaries(readings, shortest) }

    (from, to) = (edges[at - 1], edges[at])
    places.append(boundaries(readings[from..to], shortest)[1..].map(place => from + place))
  }

  places
}

// Whether each cut between two places is at a turn of that road's own running sum, and each of its
// turns is nearer than the minimum to a cut or an end.
spec fn is_cut_at_turns(
  readings: [Roughness],
  from: Int,
  to: Int,
  cuts: [Int],
  shortest: Int,
) -> Bool {
  0 <= from < to <= readings.size
    and (every cut in cuts {
      if from < cut < to { is_turn(readings[from..to], cut - from) }
    })
    and (every place in 0..to - from {
      if is_turn(readings[from..to], place) {
        any cut in cuts { is_near(cut, from + place, shortest) }
      }
    })
}

// Cuts any piece of road about its own mean. Returns the cuts in order, with that piece's start and
// end.
pub fn boundaries(readings: [Roughness], shortest: Int) -> List<Int> uses nothing {
  require 1 <= readings.size <= max_readings and shortest >= 1
  claim result.size >= 2 and result[0] == 0 and result[result.size - 1] == readings.size
  claim every place in result { 0 <= place <= readings.size }
  claim every at in 1..result.size { result[at] - result[at - 1] >= min(shortest, readings.size) }
  claim every at in 1..result.size - 1 { is_turn(readings, result[at]) }
  claim every place in 0..readings.size {
    if is_turn(readings, place) {
      any cut in result { is_near(cut, place, shortest) }
    }
  }

  is_cut = spread_out(ranked_turns(readings, shortest), readings.size, shortest)
  var places: List<Int> = [0]
  for place in 1..readings.size {
    invariant every done in places { 0 <= done < place }
    invariant every done in 1..place {
      if is_cut[done] { places.has(done) }
    }

    if is_cut[place] { places.push(place) }
  }

  places.push(readings.size)
  places
}

pub spec fn is_near(a: Int, b: Int, shortest: Int) -> Bool { a - b < shortest and b - a < shortest }

// Returns the turns that are far enough from both ends, sharpest first. The sort is stable, so
// equally sharp ones stay in road order.
fn ranked_turns(readings: [Roughness], shortest: Int) -> List<Int> {
  require readings.size <= max_readings and shortest >= 1
  claim every place in result {
    is_turn(readings, place) and shortest <= place <= readings.size - shortest
  }

  claim every place in shortest..=readings.size - shortest {
    if is_turn(readings, place) { result.has(place) }
  }

  sums = cumulative.differences(readings)
  cumulative.turns(readings)
    .filter(place => shortest <= place <= readings.size - shortest)
    .sorted_by(place => -sharpness(sums, place, shortest))
}

// How much the road just after a place differs from the road just before it.
fn sharpness(sums: [Int], place: Int, reach: Int) -> Int {
  after = sums[place + reach] - sums[place]
  before = sums[place] - sums[place - reach]
  (after - before).abs()
}

// Takes each candidate in turn, unless it's too near one that was taken already. Returns whether
// each place was taken. Those that are taken mark their surroundings, so the work is linear.
fn spread_out(candidates: [Int], size: Size, shortest: Int) -> List<Bool> {
  require shortest >= 1
  require every place in candidates { shortest <= place <= size - shortest }
  claim result.size == size
  claim every place in 0..size {
    if result[place] { candidates.has(place) }
  }

  claim every a in 0..size {
    every b in 0..a {
      if result[a] and result[b] { a - b >= shortest }
    }
  }

  claim every place in candidates {
    any cut in 0..size { result[cut] and is_near(cut, place, shortest) }
  }

  var is_cut = List.filled(size, false), is_crowded = List.filled(size, false)
  for place in candidates {
    invariant every spot in 0..size {
      is_crowded[spot] == any cut in 0..size { is_cut[cut] and is_near(cut, spot, shortest) }
    }

    if is_crowded[place] { continue }
    is_cut[place] = true
    for near in place - shortest + 1..place + shortest { is_crowded[near] = true }
  }

  is_cut
}
