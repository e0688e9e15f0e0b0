// What engineers choose about how a route's surveys are sectioned.
import ./units { MinLength, Station }

// Places where a section has to end.
pub type Breaks = List<Station> where it.size <= 1_000, "must have at most 1000 places"

// The breaks are in road order, with room for a section between each and the next.
pub data Settings { min_section_m: MinLength, breaks_m: Breaks = [] }
  where every at in 1..breaks_m.size { breaks_m[at] - breaks_m[at - 1] >= min_section_m }
