// Joins neighboring sections that are alike. Places are counts of readings, and means are in
// thousandths.
import ./chain { Chain }
import ./cuts { is_division }
import ./figures { shown_mean }
import ./units { Roughness, max_readings }

// A cut, and how much the means on its two sides differed when it was queued.
data Joint { step: Int, place: Int }

fn goes_first(a: Joint, b: Joint) -> Bool {
  a.step < b.step or (a.step == b.step and a.place < b.place)
}

// Removes the cut whose two sides differ least, for as long as that's by less than `least`. It
// never removes one of the edges. Returns the places that are left.
pub fn join_alike(readings: [Roughness], places: [Int], edges: [Int], least: Int) -> List<Int> {
  require 1 <= readings.size <= max_readings
  proved require is_division(places, readings.size, 1) and edges.has(0) and edges.has(readings.size)
  claim is_division(result, readings.size, 1)
  claim every place in result { places.has(place) }
  claim every edge in edges {
    if places.has(edge) { result.has(edge) }
  }

  claim every at in 1..result.size - 1 {
    edges.has(result[at])
      or step_between(readings, result[at - 1], result[at], result[at + 1]) >= least
  }

  claim never panics
  claim terminates

  totals = Totals.of(readings)
  fixed = Set.of(edges)
  var chain = Chain.of(places, readings.size), queue = Heap<Joint>()
  for at, place in places {
    invariant is_heap(queue.items(), goes_first)
    invariant every joint in queue.items() {
      0 < joint.place < readings.size and not edges.has(joint.place)
    }

    invariant every done in 0..at {
      edges.has(places[done]) or is_queued(queue.items(), readings, chain, places[done])
    }

    if not fixed.has(place) { enqueue(edit queue, totals, chain, place) }
  }

  while queue.pop(goes_first) is some(joint) and joint.step < least {
    invariant is_heap(queue.items(), goes_first)
    invariant chain.is_cut.size == readings.size + 1
    invariant every queued in queue.items() {
      0 < queued.place < readings.size and not edges.has(queued.place)
    }

    invariant every place in 0..=readings.size {
      if chain.is_cut[place] { places.has(place) }
    }

    invariant every place in 0..=readings.size {
      if edges.has(place) and places.has(place) { chain.is_cut[place] }
    }

    invariant every place in 1..readings.size {
      if chain.is_cut[place] and not edges.has(place) {
        is_queued(queue.items(), readings, chain, place)
      }
    }

    decreases (chain.is_cut.count(is_cut => is_cut), queue.size)

    // A join queues the cuts beside it afresh, and their earlier entries are passed over here.
    if not chain.is_cut[joint.place] or joint != joint_at(totals, chain, joint.place) { continue }

    (from, to) = (chain.before[joint.place], chain.after[joint.place])
    chain.remove(joint.place)

    // A join changes the step at only the two cuts beside it.
    prove every place in 1..readings.size {
      if chain.is_cut[place] and not edges.has(place) and place != from and place != to {
        is_queued(queue.items(), readings, chain, place)
      }
    }

    if not fixed.has(from) { enqueue(edit queue, totals, chain, from) }
    if not fixed.has(to) { enqueue(edit queue, totals, chain, to) }
  }

  chain.places()
}

// How much the shown means differ, of the two sections that meet at a place.
pub spec fn step_between(readings: [Roughness], from: Int, place: Int, to: Int) -> Int {
  opaque
  if not (0 <= from <= place <= to <= readings.size) { return 0 }
  (shown_mean(readings[place..to]) - shown_mean(readings[from..place])).abs()
}

spec fn is_queued(queue: [Joint], readings: [Roughness], chain: Chain, place: Int) -> Bool {
  opaque
  0 <= place < chain.is_cut.size and any joint in queue {
    joint.place == place
      and joint.step == step_between(readings, chain.before[place], place, chain.after[place])
  }
}

fn enqueue(edit queue: Heap<Joint>, totals: Totals, chain: Chain, place: Int) {
  require chain.is_cut.size == totals.sums.size
  require 0 < place < totals.readings.size and chain.is_cut[place]
  claim if is_heap((old queue).items(), goes_first) { is_heap(queue.items(), goes_first) }
  claim queue.size == (old queue).size + 1
  claim every joint in queue.items() { joint.place == place or (old queue).items().has(joint) }
  claim every other in 0..chain.is_cut.size {
    if other == place or is_queued((old queue).items(), totals.readings, chain, other) {
      is_queued(queue.items(), totals.readings, chain, other)
    }
  }

  queue.push(joint_at(totals, chain, place), goes_first)
}

fn joint_at(totals: Totals, chain: Chain, place: Int) -> Joint {
  require chain.is_cut.size == totals.sums.size
    and 0 < place < totals.readings.size
    and chain.is_cut[place]
  claim result.place == place
  claim result.step == step_between(totals.readings, chain.before[place], place, chain.after[place])
  claim never panics

  before = totals.mean(chain.before[place], place)
  after = totals.mean(place, chain.after[place])
  Joint { step: (after - before).abs(), place }
}

// The sum of the readings before each place, so that a mean takes no longer for a long section.
type Totals { readings: [Roughness], sums: List<Int> }
  claim @readings.size <= max_readings and @sums.size == @readings.size + 1
  claim every place, sum in @sums { sum == @readings[..place].sum(reading => reading.units) }

fn Totals.of(readings: [Roughness]) -> Totals {
  require readings.size <= max_readings
  claim result.readings == readings
  claim never panics

  var sums: List<Int> = [0]
  for at, reading in readings { sums.push(sums[at] + reading.units) }

  Totals { readings, sums }
}

fn Totals.mean(self, from: Int, to: Int) -> Int {
  require 0 <= from < to <= @readings.size
  claim result == shown_mean(@readings[from..to]) and 0 <= result <= 10_000_000
  claim never panics

  (2 * (@sums[to] - @sums[from]) + (to - from)) / (2 * (to - from))
}
