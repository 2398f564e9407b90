# Notes

## Open questions
None.

## Rules that must always hold
1. Every day that a person is resident counts once, under the age, year and region of that day. No
   other day counts.
2. Every death of a resident counts once, under the age, year and region in which it happened.
3. Opening population plus births and arrivals, less deaths and departures, equals closing
   population exactly, and each year opens as the one before it closed.
4. A band with too little data is widened, and the table says so. Widening loses no day or death.
5. A region doesn't look better or worse because of how old its residents are. Where the data can't
   support a figure, none is given.
6. Records that can't all be true are refused, with their line numbers. No table is made from them.
7. Unless `--to` is given, no life expectancy or adjusted rate rests on a year that has no entry in
   December.
8. No life expectancy or adjusted rate rests on a band of all regions together that spans more than
   50 years of age. For one sex's figures, that's a band of that sex in all regions.
9. No line of the file is swallowed by another: each is read as its own row, or the file is refused.
10. With `--by-sex`, every day lived, death and population change counts under exactly one sex. Women
    plus men equal both, exactly, and each sex's population balances by itself.
11. Women's and men's adjusted rates in one table always use the same age mix.
12. Without `--by-sex`, the `sex` column has no effect on any answer, and the sample has no sexes.
13. A group's days lived and deaths are exactly those of its regions together, for each sex too. In
    the tables a group is a region, so the rules above hold for it.
14. A move between two regions of one group is neither "Moved in" nor "Moved out", for the group or
    for "All regions". No other figure of "All regions", or of a region outside the groups, depends on
    `--group`.
15. Unless `--to` is given, no life expectancy or adjusted rate rests on years whose deaths jump.
16. No region gets a life expectancy or an adjusted rate with too few expected deaths.

## Other rules
- Besides the brief's births, moves, emigrations and deaths, there are two more events: `resident`,
  for the opening population, and `immigration`.
- Too little data means fewer than 10 deaths or 20 years lived. Both are options.
- There are no figures unless all regions together have 20 years lived (`--min-years`) from age 90 up.
  A file that stops in the early 90s still gets them, and its life expectancy can be 1.5 years too
  high.
- A widened band borrows its age pattern from all regions together, so a small region's figures
  depend a little on which other regions are in the file.
- The common age mix is the European Standard Population of 2013, unless the user asks for the
  register's own.
- Somebody born on 29 February turns a year older on 1 March in a common year.
- Any event in December satisfies rule 7. It needn't be a death.
- Of one person's entries on one day, a birth comes first and a death last. Migrations keep the
  file's order.
- A line ends with LF or CR LF, and an empty one is skipped. A lone CR is a mistake, unless it's
  inside a quoted cell, where it's part of that cell.
- The line after an unclosed quote is read as a new row, so its own mistake is listed too.
- People's ids are compared exactly, apart from surrounding spaces. So ids that differ in case are
  different people.
- A move within a region changes nothing.
- A death with no region, of somebody who has emigrated, is left out with a warning. With a region,
  it's refused.
- A `resident` entry has to be the person's first. It's refused for somebody born on that 1 January,
  who needs a `birth` entry, and the message says so.
- Region names that differ only in case, surrounding spaces or how an accent was typed are the same
  region. No region may be called "All regions". Regions are sorted by code point, ignoring case.
- "All regions", the register's own age mix and the borrowed age pattern cover every region in the
  file, whichever ones `--region` prints. The age mix covers all the chosen years, even with
  `--each-year`.
- `lived` leaves out ages with no days and no deaths. A rate with no time lived is blank.
- At most 20 mistakes are listed, and the rest are counted. Contradictions are looked for once every
  row can be read. Messages give line numbers, and never a person's id.
- A warning goes to standard error if the first death comes after the first year, if the entries end
  before December of the last year, or if somebody is counted at age 115 or more.
- The last three refusals are, in this order: `resident` entries of more than one year, a year with no
  entry in December, and a jump in the deaths. A refused run prints no warnings.
- The years aren't guessed across a gap of more than 115 years between entries, which is probably a
  stray date. That goes for `resident` entries too. `--from` and `--to` then have to be given.
- In CSV output, a region name that a spreadsheet would run as a formula gets a ' before it.
- With `--by-sex`, a person has the sex of their first entry in time, for life. If that entry lacks
  a sex and has another contradiction too, the other one is reported.
- The warning about people with a later entry of the other sex counts each person once, whichever
  years and regions are chosen. Only the warning of a jump in the deaths comes after it.
- The gap between women and men needs only their two life expectancies. So a `both` row can have it
  even where its own figures are blank.
- In `sample --by-sex`, each person is as likely to be a woman as a man, and every row gives the sex.
  Women have the plain sample's death rates, and men 1.5 times those. The same seed gives other
  people than it does without the option.
- A region that's listed twice in one group counts once.
- Entries are checked against the file's own regions. So a death in Lund of somebody who lives in
  Malmö is refused, even if the two are in one group.
- Each move is judged by itself. Leaving a group and coming back on the same day is a move out and a
  move in.
- A group with no `=`, or with a blank name, is refused before the file is read. The other refusals of
  `--group` come after the file's bad rows, and before those of `--region` and the years, and before
  its contradictions. They apply even to a group that `--region` doesn't choose.
