// What engineers choose about how a route's surveys are sectioned.
import error
import json { Json }
import sql { Row }
import ./units { MinLength, Roughness, Station }

// Places where a section has to end.
pub type Breaks = List<Station> where it.size <= 1_000, "must have at most 1000 places"

// The breaks are in road order, with room for a section between each and the next.
pub data Settings { min_section_m: MinLength, min_difference: Roughness = 0, breaks_m: Breaks = [] }
  where every at in 1..breaks_m.size { breaks_m[at] - breaks_m[at - 1] >= min_section_m }

pub Settings is Json
pub Settings is Row

// Takes the breaks in any order, and fails with 409 if two are too close.
pub fn checked(min_section_m: MinLength, min_difference: Roughness, breaks: Breaks) -> Settings {
  breaks_m = breaks.sorted()
  for at in 1..breaks_m.size {
    (first_m, second_m) = (breaks_m[at - 1], breaks_m[at])
    if second_m - first_m < min_section_m {
      fail error.conflict(
        "The breaks at {first_m} m and {second_m} m are nearer to each other than the minimum length.",
        code: "breaks_too_close",
      )
    }
  }

  Settings { min_section_m, min_difference, breaks_m }
}
