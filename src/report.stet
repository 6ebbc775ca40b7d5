// The monthly report. Each section is some paragraphs and tables, which all end with a newline.
import ./fullness
import ./lengths
import ./month { Garage, Month }
import ./overruns
import ./reliability
import ./typical_days { DayKind }
import ./wording

pub fn report_of(garage: Garage, month: Month) -> Text {
  proved require month.is_made_from(garage)

  var sections: List<Text> = [
    heading(garage, month),
    fullness.section(garage, month),
    overruns.section(garage, month),
  ]
  sections.append(DayKind.all.filter_map(kind => typical_days.section(garage, month, kind)))
  sections.push(lengths.section(month))
  sections.push(reliability.section(garage, month))
  sections.join("\n")
}

fn heading(garage: Garage, month: Month) -> Text {
  proved require month.is_made_from(garage)

  warnings = reliability.warning_lines(garage, month)
  """
    GARAGE OCCUPANCY, {wording.month_name(month.name)}
    {garage.capacity.with_noun("space", "spaces")}, {wording.days(garage.local, month.period)}
    Where the gate missed a car, a figure is given as a range from the least to the most.
    {warnings}
    """
}
