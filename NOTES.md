# Notes

## Rules that must always hold
1. Every day that a person is resident, and every death of a resident, counts once, under the age,
   year and region of that day. No other day or death counts.
2. Opening population plus births and arrivals, less deaths and departures, equals closing
   population exactly, and each year opens as the one before it closed.
3. A band with too little data is widened, and the table says so. Widening loses no day or death.
4. A region doesn't look better or worse because of how old its residents are, and no figure is given
   that the data can't support. So none rests on a band of all regions together that spans more than
   50 years of age, or is given to a region with too few expected deaths.
5. Unless `--to` is given, no life expectancy or adjusted rate rests on a year that has no entry in
   December, or on years whose deaths jump.
6. Records that can't all be true are refused, with their line numbers. No table is made from them.
7. No line of the file is swallowed by another: each is read as its own row, or the file is refused.
8. With `--by-sex`, every day lived, death and population change counts under exactly one sex, so women
   plus men equal both. The rules above hold for each sex, and a table's adjusted rates share one age mix.
9. A group has exactly the days and deaths of its regions, and the rules above hold for it as for a
   region. A move within it is neither "Moved in" nor "Moved out", for it or for "All regions". No other
   figure outside the group depends on `--group`.

## Other rules
These are the ones that neither SPEC.md nor README.md gives.

### Reading the file
- A line ends with LF or CR LF, and an empty one is skipped. A lone CR is a mistake, unless it's
  inside a quoted cell, where it's part of that cell.
- The line after an unclosed quote is read as a new row, so its own mistake is listed too.
- People's ids are compared exactly, apart from surrounding spaces. So ids that differ in case are
  different people.
- Region names that differ only in case, surrounding spaces or how an accent was typed are the same
  region. No region may be called "All regions".

### What entries mean
- Somebody born on 29 February turns a year older on 1 March in a common year.
- Of one person's entries on one day, a birth comes first and a death last.
- A `resident` entry has to be the person's first. It's refused for somebody born on that 1 January,
  who needs a `birth` entry, and the message says so.
- A move within a region changes nothing.
- A death with no region, of somebody who has emigrated, is left out with a warning. With a region,
  it's refused.

### Groups
- A region that's listed twice in one group counts once.
- Entries are checked against the file's own regions. So a death in Lund of somebody who lives in
  Malmö is refused, even if the two are in one group.
- Each move is judged by itself. Leaving a group and coming back on the same day is a move out and a
  move in.

### Refusals and warnings
- Refusals come in this order: a group with no `=` or a blank name, the file's bad rows, the other
  refusals of `--group`, those of `--region`, years that can't be chosen or guessed, contradictions,
  `resident` entries of more than one year, a missing December, and a jump in the deaths.
- A group can be refused even if `--region` doesn't choose it.
- At most 20 mistakes are listed, and the rest are counted. Messages never give a person's id.
- If a first entry lacks a sex and has another contradiction too, the other one is reported.
- A warning goes to standard error if the first death comes after the first year, if the entries end
  before December of the last year, or if somebody is counted at age 115 or more. A refused run prints
  no warnings.
- The warning about people with a later entry of the other sex counts each person once. Only the
  warning of a jump in the deaths comes after it.

### What's printed
- Regions are sorted by code point, ignoring case.
- "All regions" covers every region in the file, whichever ones `--region` prints.
- `lived` leaves out ages with no days and no deaths. A rate with no time lived is blank.
- A `both` row can have "Women less men" even where its own figures are blank.
- In CSV output, a region name that a spreadsheet would run as a formula gets a ' before it.
- In `sample --by-sex`, each person is as likely to be a woman as a man, and every row gives the sex.
  Women have the plain sample's death rates. The same seed gives other people than it does without the
  option.
