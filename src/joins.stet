// Joins neighboring sections that are alike. Places are counts of readings, and means are in
// thousandths.
import ./chain { Chain }
import ./units { Roughness, max_readings }

// A cut, and how much the means on its two sides differed when it was queued.
data Joint { step: Int, place: Int }

fn goes_first(a: Joint, b: Joint) -> Bool {
  a.step < b.step or (a.step == b.step and a.place < b.place)
}

// Removes the cut whose two sides differ least, for as long as that's by less than `least`. It
// never removes one of the edges. Returns the places that are left.
pub fn join_alike(readings: [Roughness], places: [Int], edges: [Int], least: Int) -> List<Int> {
  require 1 <= readings.size <= max_readings

  totals = running_totals(readings)
  fixed = Set.of(edges)
  var chain = Chain.of(places, readings.size), queue = Heap<Joint>()
  for place in places {
    if not fixed.has(place) { queue.push(joint_at(totals, chain, place), goes_first) }
  }

  while queue.pop(goes_first) is some(joint) and joint.step < least {
    // A join queues the cuts beside it afresh, and their earlier entries are passed over here.
    if not chain.is_cut[joint.place] or joint != joint_at(totals, chain, joint.place) { continue }

    (from, to) = (chain.before[joint.place], chain.after[joint.place])
    chain.remove(joint.place)
    if not fixed.has(from) { queue.push(joint_at(totals, chain, from), goes_first) }
    if not fixed.has(to) { queue.push(joint_at(totals, chain, to), goes_first) }
  }

  chain.places()
}

fn joint_at(totals: [Int], chain: Chain, place: Int) -> Joint {
  before = mean_between(totals, chain.before[place], place)
  after = mean_between(totals, place, chain.after[place])
  Joint { step: (after - before).abs(), place }
}

// The sum of the readings before each place, so that a mean takes no longer for a long section.
fn running_totals(readings: [Roughness]) -> List<Int> {
  var totals: List<Int> = [0]
  for at, reading in readings { totals.push(totals[at] + reading.units) }
  totals
}

// It's rounded as a section's mean is.
fn mean_between(totals: [Int], from: Int, to: Int) -> Int {
  (2 * (totals[to] - totals[from]) + (to - from)) / (2 * (to - from))
}
