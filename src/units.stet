// What's measured, and how large it can be.

// A profiler takes one reading for each stretch of this many metres.
pub const spacing_m = 10

// One survey can cover 2,000 km.
pub const max_readings = 200_000

// Any one unit will do, such as IRI in m/km or in inches a mile.
pub type Measure = Decimal(3)
pub type Roughness = Measure where 0 <= it <= 10_000

// A minimum section length, in metres. It needn't be a whole number of readings.
pub type MinLength = Int where it >= 1

// Metres along a route, from its own origin. No road comes near this limit.
pub type Position = Int where 0 <= it <= 100_000_000

// Where a survey may begin. All of a route's readings are on one grid, so that years line up.
pub type Station = Position where it % spacing_m == 0, "must be a multiple of 10"

// Where a part of a survey may begin or end. The longest survey from the last Station ends here.
pub type Bound = Int
  where 0 <= it <= 102_000_000 and it % spacing_m == 0,
    "must be a multiple of 10, from 0 to 102000000"

// Which of a route's settings these are. The database counts up from 1, at each change of any.
pub type Revision = Int where it >= 1
