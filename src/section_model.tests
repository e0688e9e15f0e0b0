// How a survey is sectioned, in slow words. It works in metres and thousandths, and shares no code
// with the service. The method itself is the model in cuts.tests.
import ./cuts
import ./route_settings { Settings }
import ./sections
import ./units { Measure, Roughness, Station }

// A piece of road, with its readings in thousandths.
data Piece { start_m: Int, levels: List<Int> }

fn Piece.end_m(self) -> Int { @start_m + 10 * @levels.size }

fn Piece.shown_mean(self) -> Int { (2 * @levels.sum() + @levels.size) / (2 * @levels.size) }

fn Piece.cut_at(self, places: [Int]) -> List<Piece> {
  List.filled_by(places.size - 1, at => Piece {
    start_m: @start_m + 10 * places[at],
    levels: @levels[places[at]..places[at + 1]],
  })
}

fn Piece.stretches(self, settings: Settings) -> List<Piece> {
  kept = settings.breaks_m.filter(
    break_m => min(break_m - @start_m, @end_m() - break_m) >= settings.min_section_m
  )
  @cut_at([0] + kept.map(break_m => (break_m - @start_m) / 10) + [@levels.size])
}

fn Piece.cut_by_method(self, min_m: Int) -> List<Piece> {
  @cut_at(cuts.model(@levels, (min_m + 9) / 10))
}

fn model(survey: Piece, settings: Settings) -> List<Piece> {
  survey.stretches(settings).flat_map(stretch => stretch.cut_by_method(settings.min_section_m))
}

fn check(survey: Piece, settings: Settings) {
  readings = survey.levels.map(level => Roughness(Measure.units(level)))
  found = sections.split(readings, Station(survey.start_m), settings)
  expect found.map(section => (section.start_m, section.end_m, section.mean.units))
    == model(survey, settings).map(piece => (piece.start_m, piece.end_m(), piece.shown_mean()))
}

// Keeps those of the places that leave room for a section after the last one that was kept.
fn spaced(places: [Int], min_m: Int) -> List<Station> {
  var kept = List<Station>()
  for place in places.sorted() {
    if kept.all(earlier => 10 * place - earlier >= min_m) { kept.push(Station(10 * place)) }
  }

  kept
}

type Level = Int where 0 <= it <= 9
type Levels = List<Level> where it.size >= 1
type Place = Int where 0 <= it <= 40
type Start = Int where 0 <= it <= 6
type Minimum = Int where 1 <= it <= 45

test "any survey's sections agree with a slow model" (
  levels: Levels,
  start: Start,
  min_section_m: Minimum,
  breaks: List<Place>,
) {
  check(
    Piece { start_m: 10 * start, levels: levels.map(level => Int(level)) },
    Settings { min_section_m, breaks_m: spaced(breaks.map(place => Int(place)), min_section_m) },
  )
}
