expect boundaries([1, 1, 5, 5, 1, 1], 1) == [0, 2, 4, 6]
expect boundaries([1, 1, 5, 5, 1, 1], 2) == [0, 2, 4, 6]
expect boundaries([1, 1, 5, 5, 1, 1], 3) == [0, 6]
expect boundaries([2, 2, 2, 2], 1) == [0, 4]

test "a survey that's shorter than the minimum is one section" {
  expect boundaries([1, 9], each(2, 3, Int.max_value())) == [0, 2]
  expect boundaries([4], 1) == [0, 1]
}

test "a blip doesn't push aside the real change just after it" {
  expect boundaries([1, 1, 1, 1, 4, 1, 6, 6, 6, 6, 6, 6], 3) == [0, 6, 12]
}

test "of two turns that are equally sharp, the earlier is kept" {
  expect boundaries([1, 1, 1, 9, 1, 1, 1], 2) == [0, 3, 7]
}

// The method in slow words, with no running sum. It finds the sharpest turn that still fits, cuts
// there, and looks again.
pub fn model(levels: [Int], shortest: Int) -> List<Int> {
  sides = levels.map(level => (level * levels.size - levels.sum()).sign())
  var cuts: List<Int> = [0, levels.size]
  loop {
    var best: Int? = none, best_contrast = -1
    for place in 0..levels.size {
      last_side = sides[..place].filter(side => side != 0).last() else continue
      if sides[place] != -last_side { continue }
      if cuts.any(cut => (cut - place).abs() < shortest) { continue }
      contrast =
        (levels[place..place + shortest].sum() - levels[place - shortest..place].sum()).abs()
      if contrast > best_contrast { (best, best_contrast) = (some(place), contrast) }
    }

    cuts.push(best else return cuts.sorted())
  }
}

fn as_readings(levels: [Int]) -> List<Roughness> {
  levels.map(level => Roughness(units.Measure.units(level)))
}

type Level = Int where 0 <= it <= 9
type Shortest = Int where 1 <= it <= 6

test "agrees with a slow model" (first: Level, rest: List<Level>, shortest: Shortest) {
  levels = [Int(first)] + rest.map(level => Int(level))
  expect boundaries(as_readings(levels), shortest) == model(levels, shortest)
}

test "agrees with the model on every road of seven readings at three levels" {
  for road in 0..3.pow(7) {
    levels = List.filled_by(7, at => road / 3.pow(at) % 3)
    for shortest in 1..=4 {
      expect boundaries(as_readings(levels), shortest) == model(levels, shortest)
    }
  }
}
