// The monthly report. Each section is some paragraphs and tables, which all end with a newline.
import ./fullness
import ./lengths
import ./month { Garage, Month }
import ./overruns
import ./reliability
import ./typical_days { DayKind }
import ./wording

pub fn report_of(garage: Garage, figures: Month) -> Text {
  proved require figures.is_made_from(garage)

  var sections: List<Text> = [
    heading(garage, figures),
    fullness.section(garage, figures),
    overruns.section(garage, figures),
  ]
  sections.append(DayKind.all.filter_map(kind => typical_days.section(garage, figures, kind)))
  sections.push(lengths.section(figures))
  sections.push(reliability.section(garage, figures))
  sections.join("\n")
}

fn heading(garage: Garage, figures: Month) -> Text {
  proved require figures.is_made_from(garage)

  warnings = reliability.warning_lines(garage, figures)
  """
    GARAGE OCCUPANCY, {wording.month_name(figures.name)}
    {garage.capacity.with_noun("space", "spaces")}, {wording.days(garage.local, figures.period)}
    Where the gate missed a car, a figure is given as a range from the least to the most.
    {warnings}
    """
}
