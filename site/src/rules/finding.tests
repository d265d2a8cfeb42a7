import json
import ../paste/pasted { Pasted }
import ./column { Formula }
import ./edits { relabeled }
import ./fixtures { cell_at, compare, small_sheet }
import ./league { range_of }
import ./period
import ./place { places_in }
import ./rekey { read_saved }

test "two places, at two levels" {
  var sheet = small_sheet()
  ash = ("Ash", "Poor people, 2023")
  cedar = ("Cedar", "Poor people, 2023")
  expect compare(sheet, ash, cedar).ruling == :solid
  expect compare(sheet, ash, cedar).text()
    == "In 2023, the number of poor people in Ash (about 300, ±30) was higher than that in Cedar (about 245, ±40), according to census survey estimates."

  sheet.level = :ninety_five
  expect compare(sheet, ash, cedar).ruling == :too_close
  expect compare(sheet, ash, cedar).text()
    == "In 2023, the number of poor people in Ash (about 300, ±30) was not clearly different from that in Cedar (about 245, ±40), given the survey’s margins of error."
}

test "one place at two times, with a caution that's copied too" {
  finding = compare(small_sheet(), ("Ash", "Median rent, 2018"), ("Ash", "Median rent, 2023"))
  expect finding.ruling == :with_care
  expect finding.text().starts_with(
    "In Ash, the median rent in 2018 (about $800, ±$30) was lower than that in 2023 (about $900, ±$40), according to census survey estimates. [Check first: Dollars from different years"
  )
}

test "a withheld estimate, a missing margin and a different unit can't be tested" {
  (first, second, reason) = each(
    (("Ash", "Poverty rate"), ("South", "Poverty rate"), "was withheld"),
    (("Ash", "Residents"), ("Dogwood", "Residents"), "has no margin"),
    (("Ash", "Residents"), ("Ash", "Median rent"), "different kinds"),
    (("Ash", "Poverty rate"), ("Birch", "Growth"), "different kinds"),
  )
  finding = compare(small_sheet(), first, second)
  expect finding.ruling == :untestable and finding.text().contains(reason)
  expect not finding.text().contains("higher") and not finding.text().contains("lower")
}

test "a comparison that passes isn't called solid while there's a doubt" {
  (first, second, doubt) = each(
    (("North", "Residents"), ("Ash", "Residents"), "North and Ash overlap"),
    (("Birch", "Poor people, 2018"), ("Cedar", "Poor people, 2018"), "is shaky"),
    (("Ash", "Residents"), ("Ash", "Poor people, 2023"), "different measures"),
    (("Ash", "Growth"), ("Cedar", "Growth"), "with their signs"),
  )
  finding = compare(small_sheet(), first, second)
  expect finding.ruling == :with_care and finding.cautions is [only] and only.contains(doubt)
}

test "a figure gets only its first caution, so a shaky fall has none on signs" {
  var sheet = Pasted.read(
    "Area,Renters 2014-2018,Renters 2019-2023\nAsh,900 ±20,1400 ±20\nBirch,900 ±20,500 ±20\nCedar,900 ±20,20 ±20"
  ).added_to(Sheet {})
  sheet.add_column("Rise", Formula { step: :change, first: 0, second: 1 })
  expect compare(sheet, ("Ash", "Rise"), ("Birch", "Rise")).cautions
    == ["Changes are compared with their signs, so −2 counts as more than −10."]
  expect compare(sheet, ("Ash", "Rise"), ("Cedar", "Rise")).cautions
    == ["Cedar (Rise, 2014–2018 to 2019–2023) is shaky, so don’t lean on its exact number."]
}

test "overlapping periods and exact counts are pointed out" {
  sheet =
    Pasted.read("Area,Homes 2017-2021,Homes 2019-2023\nAsh,100 ±5,200 ±*****").added_to(Sheet {})
  cautions = compare(sheet, ("Ash", "Homes, 2017"), ("Ash", "Homes, 2019")).cautions
  expect cautions is [exact, periods]
    and exact.contains("tested as exact")
    and periods.contains("periods overlap")
}

test "a city may overlap the county that it's compared with" {
  sheet = Pasted.read("Area,Homes\nElm city,100 ±5\nLake County,900 ±5").added_to(Sheet {})
  expect compare(sheet, ("Elm city", "Homes"), ("Lake County", "Homes")).ruling == :with_care
}

test "a tract overlaps its county, even one whose name leaves off the state" {
  sheet = Pasted.read("Area\tHomes\nTract 1; Lake County; Ohio\t100 ±5\nLake County\t900 ±5")
    .added_to(Sheet {})
  finding = compare(sheet, ("Tract 1", "Homes"), ("Lake County", "Homes"))
  expect finding.ruling == :with_care and finding.text().contains("Tract 1 and Lake County overlap")
}

test "two changes get the cautions about their own ends" {
  var sheet = Pasted.read(
    "Area,Rent 2017-2021,Rent 2019-2023\nAsh,$500 ±5,$900 ±5\nBirch,$500 ±5,$600 ±5"
  ).added_to(Sheet {})
  sheet.add_column("Rise", Formula { step: :change, first: 0, second: 1 })
  expect compare(sheet, ("Ash", "Rise"), ("Birch", "Rise")).cautions is [periods, dollars]
    and periods.contains("periods overlap")
    and dollars.contains("inflation")
}

test "figures that are said to differ are written so that they do" {
  sheet = Pasted.read("Area,Rate\nAsh,12.34% ±0.01\nBirch,12.31% ±0.01").added_to(Sheet {})
  expect compare(sheet, ("Ash", "Rate"), ("Birch", "Rate"))
    .text()
    .contains(
      "(about 12.34%, ±0.01 points) was higher than that in Birch (about 12.31%, ±0.01 points)"
    )
}

test "a sentence doesn't cut a name down to another place's" {
  name = each("Cleveland, OH Metro Area", "Wards 1, 2 and 3", "Lake County, Tract 1")
  sheet = Pasted.read("Area\tHomes\n{name}\t900 ±5\nAsh, Ohio\t100 ±5").added_to(Sheet {})
  expect compare(sheet, (places_in(sheet)[0].name, "Homes"), ("Ash", "Homes"))
    .text()
    .starts_with(
      "The number of homes in {name} (about 900, ±5) was higher than that in Ash (about 100, ±5)"
    )
}

test "periods that overlap are pointed out, however they're typed" {
  (earlier, later) = each(
    ("2021 ACS 5-year", "2023 ACS 5-year"),
    ("ACS (2017-2021)", "ACS (2019-2023)"),
    ("2017—2021", "2019—2023"),
  )
  var sheet = Pasted.read("Area,Homes 2001,Homes 2002\nAsh,100 ±5,200 ±5").added_to(Sheet {})
  (sheet.columns[0].period, sheet.columns[1].period) = (period.tidy(earlier), period.tidy(later))
  finding = compare(sheet, ("Ash", sheet.columns[0].heading()), ("Ash", sheet.columns[1].heading()))
  expect finding.ruling == :with_care and finding.text().contains("periods overlap")
}

test "a change from one measure to another isn't solid" {
  var sheet = Pasted.read("Area,Poor 2018,Renters 2023\nAsh,100 ±5,200 ±5\nBirch,100 ±5,900 ±5")
    .added_to(Sheet {})
  sheet.add_column("", Formula { step: :change, first: 0, second: 1 })
  finding = compare(sheet, ("Ash", "Change in poor"), ("Birch", "Change in poor"))
  expect finding.ruling == :with_care and finding.text().contains("different measures")
}

test "two changes have every caution about their columns that one of them has alone" {
  headings = ["Poor 2017-2021", "Poor 2019-2023", "Renters 2019-2023", "Poor 2024"]
  (first, second) = each((0, 1), (0, 2), (1, 2), (0, 3), (2, 3))
  sign = each("", "$")
  var sheet = Pasted.read(
    "Area,{headings[first]},{headings[second]}\nAsh,{sign}100 ±5,{sign}200 ±5\nBirch,100 ±5,900 ±5"
  ).added_to(Sheet {})
  sheet.add_column("Rise", Formula { step: :change, first: 0, second: 1 })
  (earlier, later) = (sheet.columns[0].heading(), sheet.columns[1].heading())
  expect compare(sheet, ("Ash", "Rise"), ("Birch", "Rise")).cautions
    == compare(sheet, ("Ash", earlier), ("Ash", later)).cautions
}

fn rates(ash: Str, birch: Str) -> Finding {
  var sheet = Pasted.read("Area,Owners,Homes\nAsh,{ash}\nBirch,{birch}").added_to(Sheet {})
  sheet.add_column("Rate", Formula { step: :share, first: 0, second: 1 })
  compare(sheet, ("Ash", "Rate"), ("Birch", "Rate"))
}

test "a difference that passes only because a share's margin all but cancels isn't solid" {
  // Ash is 80% ±1.3, but would be ±11.3 if its part's margin were 80 and not 81.
  finding = rates("800 ±81,1000 ±100", "750 ±76,1000 ±100")
  expect finding.ruling == :with_care and finding.text().contains("as independent")
  expect rates("800 ±81,1000 ±100", "300 ±76,1000 ±100").ruling == :solid
}

test "a share keeps the Bureau's margin, and is ranked by it" {
  var sheet = Pasted.read("Area,Renters,Homes\nAsh,800 ±81,1000 ±100\nBirch,750 ±76,1000 ±100")
    .added_to(Sheet {})
  sheet.add_column("Rate", Formula { step: :share, first: 0, second: 1 })
  cells = ["Ash", "Birch"].map(name => cell_at(sheet, name, "Rate"))
  expect cells.map(it => "{it.reading.value_text()} {it.reading.margin_text()}")
    == ["80.0% ±1.3 points", "75.0% ±1.2 points"]
  expect compare(sheet, ("Ash", "Rate"), ("Birch", "Rate")).ruling == :with_care
  expect cells.filter_map(it => range_of(it, sheet, places_in(sheet))?.text()) == ["1st", "2nd"]
}

test "a small rise and a small fall aren't both written as zero" {
  sheet = Pasted.read("Area,Rate\nAsh,0.04% ±0.01\nBirch,-0.04% ±0.01").added_to(Sheet {})
  expect compare(sheet, ("Ash", "Rate"), ("Birch", "Rate"))
    .text()
    .contains(
      "(about 0.04%, ±0.01 points) was higher than that in Birch (about −0.04%, ±0.01 points)"
    )
}

// One place in two columns, picked as two figures and as their change.
fn over_time(earlier: Str, later: Str) -> Finding {
  var sheet = Pasted.read("Area,{earlier},{later}\nAsh,500 ±90,800 ±100").added_to(Sheet {})
  sheet.add_column("Rise", Formula { step: :change, first: 0, second: 1 })
  (to, from) = cell_at(sheet, "Ash", "Rise").ends() else panic("a change has ends")
  Finding.find(sheet, places_in(sheet), to, from) else panic("both cells exist")
}

test "a bare year may be the last of five" {
  (earlier, later) = each(
    ("Poor 2021", "Poor 2023"),
    ("Poor 2019-2023", "Poor 2024"),
    ("Poor 2019 1-year", "Poor 2023"),
  )
  finding = over_time(earlier, later)
  expect finding.ruling == :with_care
  expect finding.cautions is [only] and only.contains("last of five") and only.contains("“1-year”")
}

test "years that can't overlap are solid" {
  (earlier, later) = each(
    ("Poor 2018", "Poor 2023"),
    ("Poor 2021 1-year", "Poor 2023 1-year"),
    ("Poor 2021", "Poor 2023 1-year"),
  )
  expect over_time(earlier, later).ruling == :solid
}

test "a heading that ends with its survey gives that as its period" {
  expect over_time("Poor 2021 ACS 5-year", "Poor 2023 ACS 5-year").cautions
    == ["The survey periods overlap, and the Census Bureau advises against comparing those."]
}

type Wording = bare | one_year | five_year | acs_five_year | range
type Age = Int where 0 <= it <= 15
data Survey { age: Age, wording: Wording }

fn Survey.last(self) -> Int { 2023 - @age }

fn Survey.heading(self) -> Text {
  match @wording {
    :bare => "Poor {@last()}"
    :one_year => "Poor {@last()} 1-year"
    :five_year => "Poor ({@last()} 5-Year Estimates)"
    :acs_five_year => "Poor, {@last()} ACS 5-year"
    :range => "Poor {@last() - 4}-{@last()}"
  }
}

// The years in which its households were asked, if a bare year stands for `bare_length` of them.
fn Survey.asked(self, bare_length: Int) -> List<Int> {
  length = match @wording {
    :bare => bare_length
    :one_year => 1
    else => 5
  }

  List.filled_by(length, back => @last() - back)
}

fn share_households(a: Survey, b: Survey, bare_length: Int) -> Bool {
  (one, other) = (a.asked(bare_length), b.asked(bare_length))
  one != other and one.any(year => other.has(year))
}

test "two surveys are solid just when they can't share a year" (a: Survey, b: Survey) {
  if a.heading() == b.heading() { return }

  sheet = Pasted.read("Area\t{a.heading()}\t{b.heading()}\nAsh\t500 ±9\t800 ±9").added_to(Sheet {})
  finding = compare(sheet, ("Ash", sheet.columns[0].heading()), ("Ash", sheet.columns[1].heading()))
  if share_households(a, b, 1) {
    expect finding.cautions is [only] and only.starts_with("The survey periods overlap")
  } else if share_households(a, b, 5) {
    expect finding.cautions is [only] and only.starts_with("A bare year")
  } else {
    expect finding.ruling == :solid
  }
}

test "two changes aren't solid if any two of their four surveys may share a year" {
  wording = each(Wording.all)
  (gap, span) = (each(1..=5), each(1, 5))
  surveys = [2 * span + gap, span + gap, span, 0].map(age => Survey { age, wording })
  headings = surveys.map(it => it.heading()).join("\t")
  var sheet =
    Pasted.read("Area\t{headings}\nAsh\t100 ±5\t200 ±5\t300 ±5\t900 ±5").added_to(Sheet {})
  sheet.add_column("Rise", Formula { step: :change, first: 0, second: 1 })
  sheet.add_column("Rise", Formula { step: :change, first: 2, second: 3 })
  is_shared = surveys.any(a => surveys.any(b => share_households(a, b, 5)))
  finding = compare(sheet, ("Ash", sheet.columns[4].heading()), ("Ash", sheet.columns[5].heading()))
  expect (finding.ruling == :solid) == not is_shared
}

// Each part of a period as it's printed. As it's written, it may have either dash.
const survey_years: List<Text> = ["2023", "2019–2023", "2019–23"]

const survey_lengths: List<Text> = [
  "",
  " 1-year",
  " 3-yr",
  " ACS 5-Year Estimates",
  " five-year",
  " 5yr",
]

type Arrival = in_a_heading | typed_in_the_preview | typed_later | saved_earlier

fn with_period(written: Str, arrival: Arrival) -> Sheet {
  var pasted =
    Pasted.read("Area,Poor {if arrival == :in_a_heading { written } else { "" }}\nAsh,5 ±1")
  if arrival == :typed_in_the_preview { pasted.measures[0].period = written }

  var sheet = pasted.added_to(Sheet {})
  match arrival {
    :in_a_heading | :typed_in_the_preview => sheet
    :typed_later => relabeled(sheet, 0, "Poor", written, :count)
    :saved_earlier => {
      sheet.columns[0].period = written.replace("-", "–")
      read_saved(json.encode(sheet)) else panic("a saved sheet opens")
    }
  }
}

test "however a period arrives, it has one spelling, for print, a second paste and a formula" {
  printed = "{each(survey_years)}{each(survey_lengths)}"
  spellings = [printed, printed.replace("–", "-"), printed.replace("-", "–")]
  (first, second) = (each(spellings), each(spellings))
  var sheet = Pasted.read("Area,Poor {second},Residents {second}\nAsh,6 ±1,90 ±1\nBirch,9 ±1,99 ±1")
    .added_to(with_period(first, each(Arrival.all)))
  sheet.add_column("Rate", Formula { step: :share, first: 0, second: 1 })
  expect sheet.columns.map(it => it.heading())
    == ["Poor, {printed}", "Residents, {printed}", "Rate, {printed}"]
  expect compare(sheet, ("Ash", "Rate"), ("Birch", "Rate")).text().starts_with("In {printed}, the")
}
