// Chooses a survey's sections, from its readings and its route's settings.
import json { Json }
import sql { Row }
import ./cumulative { is_turn }
import ./cuts { is_division, is_near }
import ./figures { is_mean, is_spread }
import ./joins { step_between }
import ./route_settings { Settings }
import ./units { Measure, Roughness, Station, max_readings, spacing_m }

// A section runs from start_m up to end_m, where the next begins.
pub data Section { start_m: Int, end_m: Int, mean: Measure, std_dev: Measure }
pub Section is Json
pub Section is Row

// It uses no clock, randomness or saved state, so the same readings give the same sections.
pub fn split(readings: [Roughness], start_m: Station, settings: Settings) -> List<Section>
    uses nothing {
  require 1 <= readings.size <= max_readings

  spec min_m = settings.min_section_m

  // **Always an answer.** So no readings can leave a completed survey without its sections.
  claim never panics
  claim terminates

  // **Exact cover.** The sections run from end to end of the survey, with no gap or overlap.
  claim result.size >= 1 and result[0].start_m == start_m
  claim result[result.size - 1].end_m == start_m + 10 * readings.size
  claim every at in 1..result.size { result[at].start_m == result[at - 1].end_m }
  claim every section in result { section.start_m < section.end_m }

  // **Whole readings.** No cut falls inside the ten metres that a reading stands for.
  claim every section in result {
    start_m <= section.start_m
      and section.end_m <= start_m + 10 * readings.size
      and (section.start_m - start_m) % 10 == 0
      and (section.end_m - start_m) % 10 == 0
  }

  // **Its own figures.** Each section has the mean and the spread of just its own readings.
  claim every section in result {
    is_mean(section.mean, readings_between(readings, start_m, section.start_m, section.end_m))
  }

  claim every section in result {
    is_spread(section.std_dev, readings_between(readings, start_m, section.start_m, section.end_m))
  }

  // **Long enough.** No section is shorter than the minimum, unless the whole survey is.
  claim if 10 * readings.size >= min_m {
    every section in result { section.end_m - section.start_m >= min_m }
  }

  claim if 10 * readings.size < min_m { result.size == 1 }

  // **Never across a break,** unless that's nearer than the minimum to an end of the survey.
  claim every break_m in settings.breaks_m {
    if start_m + min_m <= break_m <= start_m + 10 * readings.size - min_m {
      every section in result { not (section.start_m < break_m < section.end_m) }
    }
  }

  // **Worth a cut.** Neighbors' means differ by the least difference, unless they meet at a break.
  claim every at in 1..result.size {
    is_break(settings, result[at].start_m)
      or (result[at].mean.units - result[at - 1].mean.units).abs() >= settings.min_difference.units
  }

  spec has_defaults = settings.breaks_m.is_empty() and settings.min_difference == 0

  // **Only at turns.** By default, the road is cut only where the running sum changes direction.
  claim if has_defaults {
    every at in 1..result.size { is_turn(readings, (result[at].start_m - start_m) / 10) }
  }

  // **At every turn that fits.** By default, a turn is passed over only if cutting there too would
  // leave a section that's too short.
  claim every place in 0..readings.size {
    if has_defaults and is_turn(readings, place) {
      is_near(10 * readings.size, 10 * place, min_m)
        or any at in 0..result.size { is_near(result[at].start_m - start_m, 10 * place, min_m) }
    }
  }

  places = section_edges(readings, start_m, settings)
  proof cuts.all_are_apart(places, readings.size, settings.min_section_m.ceil_div(10))
  List.filled_by(places.size - 1, at => {
    part = readings[places[at]..places[at + 1]]
    Section {
      start_m: start_m + spacing_m * places[at],
      end_m: start_m + spacing_m * places[at + 1],
      mean: figures.mean(part),
      std_dev: figures.std_dev(part),
    }
  })
}

pub spec fn is_break(settings: Settings, at_m: Int) -> Bool {
  any break_m in settings.breaks_m { break_m == at_m }
}

// Returns the places where a survey's sections meet, in order, with its start and end.
fn section_edges(readings: [Roughness], start_m: Station, settings: Settings) -> List<Int> {
  require 1 <= readings.size <= max_readings
  claim is_division(result, readings.size, settings.min_section_m.ceil_div(10))
  claim has_breaks(result, readings.size, start_m, settings)
  claim every at in 1..result.size - 1 {
    is_break(settings, start_m + 10 * result[at])
      or step_between(readings, result[at - 1], result[at], result[at + 1])
        >= settings.min_difference.units
  }

  claim if settings.breaks_m.is_empty() and settings.min_difference == 0 {
    result == cuts.boundaries(readings, settings.min_section_m.ceil_div(10))
  }

  claim never panics
  claim terminates

  shortest = settings.min_section_m.ceil_div(spacing_m)
  edges = stretch_edges(readings.size, start_m, settings)
  places = cuts.subdivide(readings, edges, shortest)
  if settings.min_difference == 0 { return places }

  finer = cuts.subdivide(readings, places, shortest)
  proof cuts.all_are_apart(finer, readings.size, shortest)
  joins.join_alike(readings, finer, edges, settings.min_difference.units)
}

// Whether these places include each break that's far enough from both ends of a survey.
spec fn has_breaks(places: [Int], size: Int, start_m: Int, settings: Settings) -> Bool {
  every break_m in settings.breaks_m {
    if settings.min_section_m <= break_m - start_m <= 10 * size - settings.min_section_m {
      places.has((break_m - start_m) / 10)
    }
  }
}

// Returns the places where a survey's stretches meet, in order, with its start and end.
fn stretch_edges(size: Size, start_m: Station, settings: Settings) -> List<Int> {
  require 1 <= size <= max_readings
  claim is_division(result, size, settings.min_section_m.ceil_div(10))
  claim has_breaks(result, size, start_m, settings)
  claim every edge in result {
    edge == 0 or edge == size or is_break(settings, start_m + 10 * edge)
  }

  claim if settings.breaks_m.is_empty() { result.size == 2 }
  claim never panics

  var edges: List<Int> = [0]
  for at, break_m in settings.breaks_m {
    invariant edges[edges.size - 1] == 0
      or (at > 0 and start_m + 10 * edges[edges.size - 1] <= settings.breaks_m[at - 1])

    along_m = break_m - start_m
    if settings.min_section_m <= along_m <= spacing_m * size - settings.min_section_m {
      edges.push(along_m / spacing_m)
    }
  }

  edges.push(size)
  edges
}

// The readings from one position to another, of a survey that begins at start_m.
pub spec fn readings_between(
  readings: [Roughness],
  start_m: Int,
  from_m: Int,
  to_m: Int,
) -> [Roughness] {
  readings[(from_m - start_m) / 10..(to_m - start_m) / 10]
}
