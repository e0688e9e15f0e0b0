// The running sum of how far each reading is from the mean, and the places where it turns.
//
// The readings are those of any piece of road, such as a survey, a stretch or a section, and the
// mean is that piece's own. A place is a count of readings from its start. So place 0 is the start,
// and place 3 lies between readings[2] and readings[3].
import ./units { Roughness, max_readings }

// How far a reading is above the mean, times the count of readings. That makes it a whole number of
// thousandths, so nothing is rounded.
pub spec fn departure(readings: [Roughness], at: Int) -> Int {
  readings.size * readings[at].units - readings.sum(reading => reading.units)
}

// Each reading is at most 10,000,000 thousandths, so no sum is further from zero.
const largest_sum = max_readings * max_readings * 10_000_000

// Returns the cumulative difference at each place, times the count of readings.
pub fn differences(readings: [Roughness]) -> List<Int> {
  require readings.size <= max_readings
  claim result.size == readings.size + 1 and result[0] == 0
  claim every at in 0..readings.size { result[at + 1] - result[at] == departure(readings, at) }

  claim every sum in result { -largest_sum <= sum <= largest_sum }

  // **Back to zero.** The cumulative differences return exactly to zero at the end of the piece.
  claim result[readings.size] == 0

  total = readings.sum(reading => reading.units)
  var sums: List<Int> = [0]
  for at, reading in readings {
    invariant sums.size == at + 1 and sums[0] == 0
    invariant sums[at] == readings.size * readings[..at].sum(done => done.units) - at * total
    invariant every done in 0..at { sums[done + 1] - sums[done] == departure(readings, done) }

    sums.push(sums[at] + (readings.size * reading.units - total))
  }

  sums
}

// Which way the running sum last went before this place: 1 for up, -1 for down, and 0 if it hasn't
// moved yet. A reading that equals the mean leaves the direction as it was.
pub spec fn heading(readings: [Roughness], place: Int) -> Int {
  if place <= 0 or place > readings.size { return 0 }
  step = departure(readings, place - 1)
  if step > 0 { 1 } else if step < 0 { -1 } else { heading(readings, place - 1) }
}

// Whether the running sum changes direction at this place.
pub spec fn is_turn(readings: [Roughness], place: Int) -> Bool {
  0 <= place < readings.size
    and ((heading(readings, place) > 0 and departure(readings, place) < 0)
      or (heading(readings, place) < 0 and departure(readings, place) > 0))
}

// Returns the places where the running sum changes direction.
pub fn turns(readings: [Roughness]) -> List<Int> {
  require readings.size <= max_readings
  claim every place in result { is_turn(readings, place) }
  claim every place in 0..readings.size {
    if is_turn(readings, place) { result.has(place) }
  }

  sums = differences(readings)
  var found = List<Int>(), direction = 0
  for place in 0..readings.size {
    invariant direction == heading(readings, place)
    invariant every done in 0..place {
      if is_turn(readings, done) { found.has(done) }
    }

    step = (sums[place + 1] - sums[place]).sign()
    if step == 0 { continue }
    if step == -direction { found.push(place) }
    direction = step
  }

  found
}
