fn at_least(min_section_m: units.MinLength) -> Settings { Settings { min_section_m } }

fn ends(readings: [Roughness], start_m: Station, settings: Settings) -> List<Int> {
  split(readings, start_m, settings).map(section => section.end_m)
}

test "a smooth stretch and a rough one, part of the way along a route" {
  expect split([1, 2, 1, 2, 5, 7, 6], 500, at_least(30)) == [
    Section { start_m: 500, end_m: 540, mean: 1.5, std_dev: 0.5 },
    Section { start_m: 540, end_m: 570, mean: 6, std_dev: 0.816 },
  ]
}

test "a minimum that isn't a whole number of readings is still kept" {
  expect split([1, 1, 5, 5], 0, at_least(each(1, 11, 20))).map(section => section.end_m) == [20, 40]
  expect split([1, 1, 5, 5], 0, at_least(each(21, 41, Int.max_value())))
      .map(section => section.end_m)
    == [40]
}

test "each section has the mean and spread of its own readings" (
  first: Roughness,
  rest: List<Roughness>,
  start_m: Station,
  extra_m: u8,
) {
  readings: List<Roughness> = [first] + rest
  for section in split(readings, start_m, at_least(1 + Int(extra_m) / 4)) {
    part = readings[(section.start_m - start_m) / 10..(section.end_m - start_m) / 10]
    var average = 0.0, variance = 0.0
    for reading in part { average += F64(reading.units) / F64(part.size) }
    for reading in part {
      variance += (F64(reading.units) - average).powi(2) / F64(part.size)
    }

    // Rounding moves each by at most half of a thousandth.
    expect (F64(section.mean.units) - average).abs() <= 0.500_001
    expect (F64(section.std_dev.units) - variance.sqrt()).abs() <= 0.500_001
  }
}

test "the largest survey doesn't overflow" {
  readings = List<Roughness>.filled_by(max_readings, at => if at < 100_000 { 10_000 } else { 0 })
  expect split(readings, 0, at_least(1_000_000)).map(section => section.mean) == [10_000, 0]
  expect split(readings, 0, at_least(1_000_001))
    == [Section { start_m: 0, end_m: 2_000_000, mean: 5_000, std_dev: 5_000 }]
}

test "a break is passed over if it's outside the survey, or too near an end" {
  settings = Settings { min_section_m: each(11, 20), breaks_m: [10, 40, 70, 90, 500] }
  level = List<Roughness>.filled(10, 2)
  expect ends(level, 0, settings) == [40, 70, 100]
  expect ends(level[..7], 20, settings) == [40, 70, 90]
  expect ends(level[..5], 30, settings) == [80]
  expect ends(level[..1], 30, settings) == [40]
  expect ends(level, 0, Settings { min_section_m: Int.max_value(), breaks_m: [50] }) == [100]
}

test "each stretch is cut about its own mean" {
  road: List<Roughness> = [1, 1, 2, 2, 8, 8, 9, 9]
  expect ends(road, 0, at_least(20)) == [40, 80]
  expect ends(road, 0, Settings { min_section_m: 20, breaks_m: [40] }) == [20, 40, 60, 80]
}

test "a least difference cuts the road twice over, and no more" {
  with_least = Settings { min_section_m: 20, min_difference: 1 }
  expect ends([1, 1, 2, 2, 8, 8, 9, 9], 0, with_least) == [20, 40, 60, 80]
  stairs = List<Roughness>.filled_by(16, at => Measure.units(1_000 * (1 + at / 2)))
  expect ends(stairs, 0, with_least) == [40, 80, 120, 160]
}

test "the largest survey is joined a pair at a time, in good time" {
  readings = List<Roughness>.filled_by(max_readings, at => if at % 2 == 0 { 1 } else { 2 })
  expect split(readings, 0, Settings { min_section_m: 10, min_difference: 1 }).size == max_readings
  expect split(readings, 0, Settings { min_section_m: 10, min_difference: 1.001 })
    == [Section { start_m: 0, end_m: 2_000_000, mean: 1.5, std_dev: 0.5 }]
}
