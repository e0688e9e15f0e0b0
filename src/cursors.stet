// Ties each page of a list to the pages before it. A cursor says which list it's from. A survey's
// readings never change, so its sections differ only if its route's settings do, and a cursor from
// those says which revision of them that was too.
import error
import server/db { Page, PageRequest }
import server/owned
import ./units { Revision }

pub type Listing =
  | routes
  | trucks
  | surveys(route_id: Int)
  | sections(survey_id: Int)
  | part(survey_id: Int, from_m: Int, to_m: Int)
  | comparison(survey_id: Int, baseline_id: Int)

// Reads the page that a client asked for. revision is none if no setting affects the list.
pub fn page<T: Owned, most>(
  listing: Listing,
  revision: Revision?,
  paging: owned.Wanted<most>,
  read_page: fn(PageRequest) -> Page<T> fails error.Error,
) -> Page<T> {
  var wanted = paging.page()
  if wanted.after is some(after) { wanted.after = resume(after, listing, revision) }

  found = read_page(wanted)
  Page { items: take found.items, next: found.next.map(place => issue(listing, revision, place)) }
}

// Earlier builds' labels had no "of". Their cursors held a minimum, which could pass for a
// revision.
fn Listing.label(self) -> Text {
  match self {
    :routes => "routes"
    :trucks => "trucks"
    :surveys(route_id) => "surveys_{route_id}"
    :sections(survey_id) => "sections_of_{survey_id}"
    :part(survey_id, from_m, to_m) => "part_of_{survey_id}_{from_m}_{to_m}"
    :comparison(survey_id, baseline_id) => "comparison_of_{survey_id}_{baseline_id}"
  }
}

// Returns the `next` that a client is given, from the database's own. No revision is 0, so that
// stands for none.
fn issue(listing: Listing, revision: Revision?, place: Str) -> Text {
  "{listing.label()}.{revision else 0}.{place}"
}

// Returns the database's cursor, if the list is still the one that the last page came from.
fn resume(after: Str, listing: Listing, revision: Revision?) -> Text {
  (label, some(tail)) = after.cut('.') else fail bad_cursor()
  if label != listing.label() { fail bad_cursor() }

  (prefix, some(place)) = tail.cut('.') else fail bad_cursor()
  issued_under = prefix.to_int() else fail bad_cursor()
  if issued_under != (revision else 0) {
    fail error.conflict(
      "The route's settings have changed, so begin again from the first page.",
      code: "sections_changed",
    )
  }

  place
}

fn bad_cursor() -> error.Error { error.bad_request("after must be the last page's next.") }

// **Pages fit together.** A cursor is taken just by the list that it was issued for, and under the
// same revision. Any other list refuses it with 400, whatever the revisions are.
pub proof fn resumes_only_its_own_list(
  issued_for: Listing,
  issued_under: Revision?,
  place: Str,
  listing: Listing,
  revision: Revision?,
) {
  claim resumed(issue(issued_for, issued_under, place), listing, revision)
    == if issued_for != listing {
      :refused(400)
    } else if issued_under != revision {
      :refused(409)
    } else {
      :from(place)
    }

  labels_differ(issued_for, listing)
  label_has_no_dot(issued_for)
}

proof fn labels_differ(a: Listing, b: Listing) { claim (a.label() == b.label()) == (a == b) }

proof fn label_has_no_dot(listing: Listing) { claim not listing.label().has('.') }

type Resumed = from(place: Text) | refused(status: Int)

// The server never calls this. It gives `resume`'s answer, or the status that it fails with, as one
// value, so that the proof above can say which refusal a cursor gets.
fn resumed(after: Str, listing: Listing, revision: Revision?) -> Resumed {
  claim if after.cut('.').0 != listing.label() { result is :refused(400) }
  claim if after.cut('.').0 == listing.label()
      and after.cut('.').1 is some(tail)
      and tail.cut('.').0.to_int() is some(n)
      and tail.cut('.').1 is some(place) {
    if n == (revision else 0) { result == :from(place) } else { result is :refused(409) }
  }

  :from(resume(after, listing, revision) catch e { return :refused(e.status) })
}
