// The part of a survey that a planner asks for, such as a district's or a contract's.
import server/http
import ./route_settings { Settings }
import ./sections { Section }
import ./surveys { Survey }
import ./units { Bound, Roughness, max_readings, spacing_m }

pub data Bounds { from_m: Bound?, to_m: Bound? }
  where not (from_m is some(from) and to_m is some(to) and from >= to),
    "must have a from_m that's less than its to_m"

pub Bounds is http.Query { null_is_none = false }

// The surveyed road from from_m up to to_m. There's none unless from_m is the lesser.
pub data Part { from_m: Int, to_m: Int }

pub fn Bounds.part_of(self, survey: Survey) -> Part {
  Part {
    from_m: max(@from_m else survey.start_m, survey.start_m),
    to_m: min(@to_m else survey.end_m, survey.end_m),
  }
}

pub fn Part.is_all_of(self, survey: Survey) -> Bool {
  @from_m == survey.start_m and @to_m == survey.end_m
}

pub fn Part.holds(self, section: Section) -> Bool {
  @from_m <= section.start_m and section.end_m <= @to_m
}

// A saved section, and what's left of it inside a part.
pub data Trim { whole: Section, left: Section }

// The readings are those of the road that's left, which begins at start_m.
pub fn Trim.of(whole: Section, start_m: Int, readings: [Roughness]) -> Trim {
  require 1 <= readings.size <= max_readings

  left = Section {
    start_m,
    end_m: start_m + spacing_m * readings.size,
    mean: sections.mean(readings),
    std_dev: sections.std_dev(readings),
  }

  Trim { whole, left }
}

// Returns the row for a section at an end of a part, given the part's next section inward. It's
// what's left, unless that's too short or too like its neighbor to be shown as a section.
pub fn Trim.row(self, neighbor: Trim?, survey: Survey, settings: Settings) -> Section {
  own = @long_enough(survey, settings)
  other = (neighbor else return own).long_enough(survey, settings)
  joint_m = max(own.start_m, other.start_m)
  is_worth_cut = settings.breaks_m.any(break_m => break_m == joint_m)
    or (own.mean - other.mean).abs() >= settings.min_difference
  if is_worth_cut { own } else { @whole }
}

fn Trim.long_enough(self, survey: Survey, settings: Settings) -> Section {
  is_too_short =
    @left.end_m - @left.start_m < settings.min_section_m <= survey.end_m - survey.start_m
  if is_too_short { @whole } else { @left }
}
