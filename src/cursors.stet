// Ties each page of a survey's sections to the pages before it. A survey's readings never change,
// so its sections differ only if the minimum length does, and a cursor says which that was.
import error
import ./units { MinLength }

// Returns the `next` that a client is given, from the database's own.
pub fn issue(min_m: MinLength, place: Str) -> Text { "{min_m}.{place}" }

// Returns the database's cursor, if the sections are still those that the last page came from.
pub fn resume(after: Str, min_m: MinLength) -> Text {
  (prefix, rest) = after.cut('.')
  (some(issued_for), some(place)) =
    (prefix.to_int(), rest) else fail error.bad_request("after must be the last page's next.")

  if issued_for != min_m {
    fail error.conflict(
      "The minimum length has changed, so begin again from the first page.",
      code: "sections_changed",
    )
  }

  place
}

// **Pages fit together.** A cursor is taken just when the minimum is the one that it was issued
// for.
pub proof fn resumes_only_under_its_minimum(issued_for: MinLength, place: Str, min_m: MinLength) {
  claim resumed(issue(issued_for, place), min_m)
    == if issued_for == min_m { some(place) } else { none }
}

fn resumed(after: Str, min_m: MinLength) -> Text? {
  some(resume(after, min_m) catch _ { return none })
}
