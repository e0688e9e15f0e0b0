// Lays out the sheet that's downloaded for a maintenance plan.
import csv
import ./parts { PartRow }
import ./sections { Section }
import ./surveys { Survey }

pub type Rows = whole(List<Section>) | part(List<PartRow>)

// Each row has its route and date, so that several sheets can be pasted into one plan.
const section_columns: List<Text> = [
  "route_id", "surveyed_on", "start_m", "end_m", "length_m", "mean", "std_dev",
]

const inside_columns: List<Text> = ["inside_m", "inside_mean", "inside_std_dev"]

pub fn lay_out(survey: Survey, rows: Rows) -> csv.Writer {
  var sheet = csv.Writer.for_people(',')
  match rows {
    :whole(saved) => {
      sheet.write_row(section_columns)
      for section in saved { sheet.write_row(section_cells(survey, section)) }
    }
    :part(shown) => {
      sheet.write_row(section_columns + inside_columns)
      for row in shown {
        sheet.write_row(section_cells(survey, row.section.value) + inside_cells(row))
      }
    }
  }

  sheet
}

fn section_cells(survey: Survey, section: Section) -> List<Text> {
  [
    "{survey.route_id}",
    "{survey.surveyed_on}",
    "{section.start_m}",
    "{section.end_m}",
    "{section.end_m - section.start_m}",
    "{section.mean}",
    "{section.std_dev}",
  ]
}

fn inside_cells(row: PartRow) -> List<Text> {
  ["{row.inside_m}", "{row.inside_mean}", "{row.inside_std_dev}"]
}
