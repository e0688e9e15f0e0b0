// The mean is 3, so these depart from it by -2, -1 and 3. There are three, in thousandths.
expect differences([1, 2, 6]) == [0, -6_000, -9_000, 0]

// The mean is a third of a thousandth, which no decimal or float holds exactly.
expect differences([0.001, 0, 0]) == [0, 2, 1, 0]
expect differences([]) == [0]

expect turns([1, 1, 5, 5, 1, 1]) == [2, 4]
expect turns([2, 2, 2]) == []
expect turns([7]) == []

// Rough to rougher is no turn, since both are above the mean.
expect turns([0, 0, 0, 0, 6, 9]) == [4]

test "readings at the mean don't change the direction" {
  expect turns([1, 2, 2, 3]) == [3]
  expect turns([2, 2, 1, 3]) == [3]
  expect turns([1, 2, 1, 4]) == [3]
}

test "the largest survey, with the widest swing, returns to zero" {
  readings = List<Roughness>.filled_by(max_readings, at => if at < 100_000 { 10_000 } else { 0 })
  expect differences(readings).last() == 0
  expect turns(readings) == [100_000]
}
