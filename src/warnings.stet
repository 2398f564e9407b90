// The warnings that are printed with a table. Nothing here refuses one.
import ./coverage { DeathJump }
import ./ledger { Period, Sheet }
import ./lives { Entry }

// Hardly anybody has reached this age, so such a resident has probably died or left unrecorded.
const doubtful_age = 115

// Warns if the deaths start after the period does, or the entries stop before it does.
pub fn about_both_ends(entries: [Entry], period: Period) -> List<Text> {
  var warnings = List<Text>()
  first_death = entries
    .filter_map(entry => if entry.event is :death(_) { some(entry.date.year) } else { none })
    .min()
  if first_death is some(year) and year > period.first {
    warnings.push(
      "no death is recorded before {year}. If the file leaves out earlier ones, use --from {year}"
    )
  }

  latest = entries.max_by(entry => entry.date.day_number()) else panic("a register has an entry")
  if (latest.date.year, latest.date.month) < (period.last, 12) {
    warnings.push(
      "the last entry is dated {latest.date}, and those resident then are counted to the end of {period.last}"
    )
  }

  warnings
}

pub fn about_ages(everywhere: Sheet) -> List<Text> {
  if not everywhere.by_age.any((age, _) => age >= doubtful_age) { return [] }
  ["somebody is counted at age {doubtful_age} or more, so a death or an emigration may be missing"]
}

pub fn about_deaths_abroad(count: Int) -> List<Text> {
  if count == 0 { return [] }
  ["left out {count.with_noun("death", "deaths")} of people who had emigrated"]
}

// `lines` has one for each person with a later entry of the other sex.
pub fn about_other_sex(lines: [Size]) -> List<Text> {
  lowest = lines.min() else return []
  people = lines.size.with_noun("person has", "people have")
  [
    "{people} a later entry with the other sex, first on line {lowest}. The sex in a person's first entry is used",
  ]
}

pub fn about_death_jump(jump: DeathJump?) -> List<Text> {
  if jump is some(found) { ["{found}"] } else { [] }
}
