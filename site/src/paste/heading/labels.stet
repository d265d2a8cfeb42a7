// The label that a heading gives its column, by which rules/sums.stet sees what includes what.
import ./titles { title_and_period }
import ./words { is_a_path }

// Its title, with any colons that the title drops from a heading such as "Male: Under 5 years
// 2023". They're all that shows which group it's in.
pub fn label_of(heading: Str) -> Text {
  title = title_and_period(heading).0
  if is_a_path(heading) or not heading.has(':') { return title }

  levels =
    heading.split(':').list().map(it => title_and_period(it).0).filter(it => it != "Estimate")
  if levels.is_empty() { title } else { levels.join(": ") }
}
