// The part of a survey that a planner asks for, such as a district's or a contract's.
import format { Flat }
import json { Json }
import server/http
import ./figures { is_mean, is_spread }
import ./route_settings { Settings }
import ./sections { Section, is_break }
import ./surveys { Survey }
import ./units { Bound, Measure, Roughness, max_readings, spacing_m }

pub data Bounds { from_m: Bound?, to_m: Bound? }
  where not (from_m is some(from) and to_m is some(to) and from >= to),
    "must have a from_m that's less than its to_m"

pub Bounds is http.Query { null_is_none = false }

// This goes by the request and not by the road, so a client knows which fields its rows will have.
pub fn Bounds.asks_for_part(self) -> Bool { @from_m is not none or @to_m is not none }

// The surveyed road from from_m up to to_m. There's none unless from_m is the lesser.
pub data Part { from_m: Int, to_m: Int }

pub fn Bounds.part_of(self, survey: Survey) -> Part {
  // **The road that was asked for.** It has every metre that was surveyed in there, and no other.
  claim every at_m: Int {
    (result.from_m <= at_m < result.to_m)
      == (survey.start_m <= at_m < survey.end_m
        and not (@from_m is some(from) and at_m < from)
        and not (@to_m is some(to) and at_m >= to))
  }

  Part {
    from_m: max(@from_m else survey.start_m, survey.start_m),
    to_m: min(@to_m else survey.end_m, survey.end_m),
  }
}

pub fn Part.is_all_of(self, survey: Survey) -> Bool {
  @from_m == survey.start_m and @to_m == survey.end_m
}

pub fn Part.holds(self, section: Section) -> Bool {
  @from_m <= section.start_m and section.end_m <= @to_m
}

// The road that's both in the part and in the section.
pub fn Part.overlap(self, section: Section) -> Part {
  // **Nothing outside.** It has every metre that's in both, and no other.
  claim every at_m: Int {
    (result.from_m <= at_m < result.to_m)
      == (@from_m <= at_m < @to_m and section.start_m <= at_m < section.end_m)
  }

  Part { from_m: max(@from_m, section.start_m), to_m: min(@to_m, section.end_m) }
}

// A section as a part shows it, which may be whole, and the figures of just its road in the part.
pub data PartRow {
  section: Flat<Section>,
  inside_m: Int,
  inside_mean: Measure,
  inside_std_dev: Measure,
}

pub PartRow is Json

pub fn PartRow.of(shown: Section, inside: Section) -> PartRow {
  PartRow {
    section: Flat(shown),
    inside_m: inside.end_m - inside.start_m,
    inside_mean: inside.mean,
    inside_std_dev: inside.std_dev,
  }
}

// A saved section, and the piece of it that's inside a part.
pub data Trim { whole: Section, inside: Section }

// The readings are those of the road that's inside, which begins at start_m.
pub fn Trim.of(whole: Section, start_m: Int, readings: [Roughness]) -> Trim {
  require 1 <= readings.size <= max_readings
  claim result.whole == whole
  claim result.inside.start_m == start_m and result.inside.end_m == start_m + 10 * readings.size

  // **Its own figures.** Road that was trimmed off doesn't count.
  claim is_mean(result.inside.mean, readings) and is_spread(result.inside.std_dev, readings)

  inside = Section {
    start_m,
    end_m: start_m + spacing_m * readings.size,
    mean: figures.mean(readings),
    std_dev: figures.std_dev(readings),
  }

  Trim { whole, inside }
}

// Returns what's shown for a section at an end of a part, given the part's next section inward.
// It's the piece inside, or the whole if that piece is too short or too like its neighbor.
pub fn Trim.shown_section(self, neighbor: Trim?, survey: Survey, settings: Settings) -> Section {
  claim result == @inside or result == @whole

  // **Still long enough.** Trimming never makes a section too short.
  claim if is_long_enough(@whole, survey, settings) { is_long_enough(result, survey, settings) }

  // **Trimmed where it can be.** It's left whole only if trimming the part's ends would break a
  // rule.
  claim if is_long_enough(@inside, survey, settings)
      and not (neighbor is some(next)
        and not (is_long_enough(next.inside, survey, settings)
          and are_distinct(@inside, next.inside, settings))) {
    result == @inside
  }

  own = @inside_unless_short(survey, settings)
  other = (neighbor else return own).inside_unless_short(survey, settings)
  joint_m = max(own.start_m, other.start_m)
  is_worth_cut = settings.breaks_m.any(break_m => break_m == joint_m)
    or (own.mean - other.mean).abs() >= settings.min_difference
  if is_worth_cut { own } else { @whole }
}

fn Trim.inside_unless_short(self, survey: Survey, settings: Settings) -> Section {
  is_too_short =
    @inside.end_m - @inside.start_m < settings.min_section_m <= survey.end_m - survey.start_m
  if is_too_short { @whole } else { @inside }
}

spec fn is_long_enough(section: Section, survey: Survey, settings: Settings) -> Bool {
  section.end_m - section.start_m >= settings.min_section_m
    or survey.end_m - survey.start_m < settings.min_section_m
}

// Whether two neighbors, in either order, meet at a break or differ by the least difference.
spec fn are_distinct(a: Section, b: Section, settings: Settings) -> Bool {
  is_break(settings, max(a.start_m, b.start_m))
    or (a.mean.units - b.mean.units).abs() >= settings.min_difference.units
}

// **Still worth a cut.** Trimming never makes two neighbors too alike, though each row is worked
// out by itself.
pub proof fn neighbors_stay_distinct(
  first: Trim,
  second: Trim,
  survey: Survey,
  settings: Settings,
) {
  require are_distinct(first.whole, second.whole, settings)
  claim are_distinct(
    first.shown_section(some(second), survey, settings),
    second.shown_section(some(first), survey, settings),
    settings,
  )
}

spec fn length_m(part: Part) -> Int { max(part.to_m - part.from_m, 0) }

// **Counted once.** The overlaps with sections that run end to end add up to all that the part has
// of their road.
pub proof fn overlaps_add_up(part: Part, saved: [Section]) {
  require saved.size >= 1
  require every section in saved { section.start_m < section.end_m }
  require every at in 1..saved.size { saved[at].start_m == saved[at - 1].end_m }
  claim saved[0].start_m < saved[saved.size - 1].end_m
  claim saved.sum(section => length_m(part.overlap(section)))
    == max(min(part.to_m, saved[saved.size - 1].end_m) - max(part.from_m, saved[0].start_m), 0)

  if saved.size > 1 { overlaps_add_up(part, saved[..saved.size - 1]) }
}
