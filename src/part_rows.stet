// Loads the rows of a part, for the list and for the sheet. parts.stet decides what each one shows.
import sql
import server/db { Page, Tx }
import ./access { Engineer }
import ./cursors { Listing }
import ./lookups { Paging, Sectioned }
import ./parts { Bounds, Part, PartRow, Trim }
import ./sections { Section }

pub fn page(
  engineer: Engineer,
  edit tx: Tx,
  sectioned: Sectioned,
  bounds: Bounds,
  paging: Paging,
) -> Page<PartRow> {
  part = bounds.part_of(sectioned.survey)

  // A list is known by its road, however that was asked for. So a part that has all of the survey
  // shares its `next` with the whole list.
  saved = if part.is_all_of(sectioned.survey) {
    lookups.page_of_whole(engineer, edit tx, sectioned, paging)
  } else {
    listing = Listing.part(sectioned.survey.id, part.from_m, part.to_m)
    lookups.page_of_sections(edit tx, sectioned, sections_in(engineer, part), listing, paging)
  }

  items = saved.items.map(section => row_for(engineer, edit tx, sectioned, part, section))
  Page { items, next: saved.next }
}

pub fn all(engineer: Engineer, edit tx: Tx, sectioned: Sectioned, bounds: Bounds) -> List<PartRow> {
  part = bounds.part_of(sectioned.survey)
  saved = lookups.all_sections(edit tx, sectioned, sections_in(engineer, part))
  saved.map(section => row_for(engineer, edit tx, sectioned, part, section))
}

// Leaves out a section that only touches the part. With a condition for each end, Postgres expects
// so few rows of a new survey that it sorts them all for each page.
fn sections_in(engineer: Engineer, part: Part) -> sql.Rows<access.Sections> {
  access.sections(engineer).where("greatest(start_m, {part.from_m}) < least(end_m, {part.to_m})")
}

// It reads the section's neighbor itself, so a row is the same on any page and in the sheet.
fn row_for(
  engineer: Engineer,
  edit tx: Tx,
  sectioned: Sectioned,
  part: Part,
  section: Section,
) -> PartRow {
  if part.holds(section) { return PartRow.of(section, inside: section) }

  survey = sectioned.survey

  // It runs past an end of the part, so at most one of its neighbors is in there.
  neighbor = tx.one<Section>("""
    select * from {sections_in(engineer, part)}
    where survey_id = {survey.id} and (start_m = {section.end_m} or end_m = {section.start_m})
    """)
  own = trim(engineer, edit tx, survey.id, part, section)
  next = neighbor.map(other => trim(engineer, edit tx, survey.id, part, other))
  PartRow.of(own.shown_section(next, survey, sectioned.settings), inside: own.inside)
}

fn trim(engineer: Engineer, edit tx: Tx, id: Int, part: Part, section: Section) -> Trim {
  if part.holds(section) { return Trim { whole: section, inside: section } }

  Part { from_m, to_m } = part.overlap(section)
  Trim.of(section, from_m, lookups.load_readings(engineer, edit tx, id, from_m, to_m))
}
