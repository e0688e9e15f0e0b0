// How a survey is sectioned, in slow words. It works in metres and thousandths, and shares no code
// with the service. The method itself is the model in cuts.tests.
import random
import ./cuts
import ./route_settings { Breaks, Settings }
import ./sections
import ./units { Measure, Roughness, Station }

// A piece of road, with its readings in thousandths.
data Piece { start_m: Int, levels: List<Int> }

fn Piece.end_m(self) -> Int { @start_m + 10 * @levels.size }

fn Piece.shown_mean(self) -> Int { (2 * @levels.sum() + @levels.size) / (2 * @levels.size) }

fn Piece.cut_at(self, places: [Int]) -> List<Piece> {
  List.filled_by(places.size - 1, at => Piece {
    start_m: @start_m + 10 * places[at],
    levels: @levels[places[at]..places[at + 1]],
  })
}

fn Piece.stretches(self, settings: Settings) -> List<Piece> {
  kept = settings.breaks_m.filter(
    break_m => min(break_m - @start_m, @end_m() - break_m) >= settings.min_section_m
  )
  @cut_at([0] + kept.map(break_m => (break_m - @start_m) / 10) + [@levels.size])
}

fn Piece.cut_by_method(self, min_m: Int) -> List<Piece> {
  @cut_at(cuts.model(@levels, (min_m + 9) / 10))
}

// Finds the first of the closest pairs, joins it, and looks again.
fn joined(take pieces: List<Piece>, least: Int) -> List<Piece> {
  loop {
    steps = List.filled_by(
      pieces.size - 1,
      at => (pieces[at].shown_mean() - pieces[at + 1].shown_mean()).abs(),
    )
    at = steps.find(steps.filter(step => step < least).min() else return pieces)
      else panic("it's there")
    later = pieces.remove(at + 1)
    pieces[at].levels.extend(later.levels)
  }
}

fn model(survey: Piece, settings: Settings) -> List<Piece> {
  survey.stretches(settings).flat_map(stretch => {
    first = stretch.cut_by_method(settings.min_section_m)
    if settings.min_difference == 0 { return first }
    second = first.flat_map(piece => piece.cut_by_method(settings.min_section_m))
    joined(second, settings.min_difference.units)
  })
}

fn check(survey: Piece, settings: Settings) {
  readings = survey.levels.map(level => Roughness(Measure.units(level)))
  found = sections.split(readings, Station(survey.start_m), settings)
  expect found.map(section => (section.start_m, section.end_m, section.mean.units))
    == model(survey, settings).map(piece => (piece.start_m, piece.end_m(), piece.shown_mean()))
}

// Keeps those of the places that leave room for a section after the last one that was kept.
fn spaced(places: [Int], min_m: Int) -> List<Station> {
  var kept = List<Station>()
  for place in places.sorted() {
    if kept.all(earlier => 10 * place - earlier >= min_m) { kept.push(Station(10 * place)) }
  }

  kept
}

type Level = Int where 0 <= it <= 9
type Levels = List<Level> where it.size >= 1
type Place = Int where 0 <= it <= 40
type Start = Int where 0 <= it <= 6
type Minimum = Int where 1 <= it <= 45

test "any survey's sections agree with a slow model" (
  levels: Levels,
  start: Start,
  min_section_m: Minimum,
  least: Level,
  breaks: List<Place>,
) {
  check(
    Piece { start_m: 10 * start, levels: levels.map(level => Int(level)) },
    Settings {
      min_section_m,
      min_difference: Measure.units(least),
      breaks_m: spaced(breaks.map(place => Int(place)), min_section_m),
    },
  )
}

test "so do those of every road of seven readings at three levels" {
  breaks_m: Breaks = each([], [30], [20, 50])
  for road in 0..3.pow(7) {
    survey = Piece { start_m: 0, levels: List.filled_by(7, at => (road / 3.pow(at) % 3).pow(2)) }
    for min_section_m in [10, 20] {
      for least in 0..=4 {
        check(survey, Settings { min_section_m, min_difference: Measure.units(least), breaks_m })
      }
    }
  }
}

// Drawn roads are mostly too short for one join to lead to another.
test "so do those of long, noisy roads" {
  var rng = random.new(each(0..100))
  var levels = List<Int>()
  for _ in 0..12 {
    level = rng.below(30)
    for _ in 0..=rng.below(40) { levels.push(level + rng.below(10)) }
  }

  min_section_m = 1 + rng.below(50)
  check(
    Piece { start_m: 10 * rng.below(20), levels },
    Settings {
      min_section_m,
      min_difference: Measure.units(1 + rng.below(12)),
      breaks_m: spaced(List.filled_by(rng.below(8), _ => rng.below(300)), min_section_m),
    },
  )
}
