// The part of a survey that a planner asks for, such as a district's or a contract's.
import server/http
import ./surveys { Survey }
import ./units { Bound }

pub data Bounds { from_m: Bound?, to_m: Bound? }
  where not (from_m is some(from) and to_m is some(to) and from >= to),
    "from_m must be less than to_m"

pub Bounds is http.Query { null_is_none = false }

// The surveyed road from from_m up to to_m. There's none unless from_m is the lesser.
pub data Part { from_m: Int, to_m: Int }

pub fn Bounds.part_of(self, survey: Survey) -> Part {
  Part {
    from_m: max(@from_m else survey.start_m, survey.start_m),
    to_m: min(@to_m else survey.end_m, survey.end_m),
  }
}

pub fn Part.is_all_of(self, survey: Survey) -> Bool {
  @from_m == survey.start_m and @to_m == survey.end_m
}
