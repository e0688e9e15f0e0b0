test "a smooth stretch and a rough one, part of the way along a route" {
  expect split([1, 2, 1, 2, 5, 7, 6], 500, 30) == [
    Section { start_m: 500, end_m: 540, mean: 1.5, std_dev: 0.5 },
    Section { start_m: 540, end_m: 570, mean: 6, std_dev: 0.816 },
  ]
}

test "a minimum that isn't a whole number of readings is still kept" {
  expect split([1, 1, 5, 5], 0, each(1, 11, 20)).map(section => section.end_m) == [20, 40]
  expect split([1, 1, 5, 5], 0, each(21, 41, Int.max_value())).map(section => section.end_m) == [40]
}

expect mean([0.001, 0.002]) == 0.002
expect mean([0.001, 0.001, 0.002]) == 0.001
expect std_dev([2, 4, 4, 4, 5, 5, 7, 9]) == 2
expect std_dev([0, 0.001]) == 0.001
expect std_dev([9_999.999, 9_999.999, 9_999.999]) == 0

test "each section has the mean and spread of its own readings" (
  first: Roughness,
  rest: List<Roughness>,
  start_m: Position,
  extra_m: u8,
) {
  readings: List<Roughness> = [first] + rest
  for section in split(readings, start_m, 1 + Int(extra_m) / 4) {
    part = readings[(section.start_m - start_m) / 10..(section.end_m - start_m) / 10]
    var average = 0.0, variance = 0.0
    for reading in part { average += F64(reading.units) / F64(part.size) }
    for reading in part {
      variance += (F64(reading.units) - average).powi(2) / F64(part.size)
    }

    // Rounding moves each by at most half of a thousandth.
    expect (F64(section.mean.units) - average).abs() <= 0.500_001
    expect (F64(section.std_dev.units) - variance.sqrt()).abs() <= 0.500_001
  }
}

test "the largest survey doesn't overflow" {
  readings = List<Roughness>.filled_by(max_readings, at => if at < 100_000 { 10_000 } else { 0 })
  expect split(readings, 0, 1_000_000).map(section => section.mean) == [10_000, 0]
  expect split(readings, 0, 1_000_001)
    == [Section { start_m: 0, end_m: 2_000_000, mean: 5_000, std_dev: 5_000 }]
}
