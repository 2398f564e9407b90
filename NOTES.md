# Notes

## Open questions
SPEC.md is a short brief, so these were decided here. The owner may want them otherwise.
- **Immigration and the opening population.** The brief lists births, moves, emigrations and deaths.
  With those alone, nobody could be born abroad or come back, and a file would have to reach back to
  every birth. So there are two more events, `immigration` and `resident`.
- **Too little data** is taken to mean fewer than 10 deaths or 20 years lived. Both are options.
- **No figures without the very old.** All regions together need 20 years lived from age 90 up. The
  age is a choice: a file that stops in the early 90s still gets figures, and the sample's life
  expectancy is then up to 1.5 years too high. Asking for 95 would blank more small but whole files.
- **A widened band borrows its age pattern from all regions together** (see README.md), so a small
  region's figures depend a little on which other regions are in the file.
- **The common age mix** is the European Standard Population of 2013, unless the user asks for the
  register's own.
- **Somebody born on 29 February** turns a year older on 1 March in a common year.

Each of these can give a wrong figure with no warning, and is left for the owner to decide.
- **Should the December entry have to be a death?** If deaths arrive later than other entries, the
  year passes without them. Without 2024's deaths, the sample's 83.62 years become 85.98.
- **Should a day's migrations depend on the order of the rows?** The sample is refused if its rows are
  reversed, and two moves on one day swap unnoticed. A column for the time would settle it.

## Rules that must always hold
1. Every day that a person is resident counts once, under the age, year and region of that day. No
   other day counts.
2. Every death of a resident counts once, under the age, year and region in which it happened.
3. Opening population plus births and arrivals, less deaths and departures, equals closing
   population exactly, and each year opens as the one before it closed.
4. A band with too little data is widened, and the table says so. Widening loses no day or death.
5. A region doesn't look better or worse because of how old its residents are. Where the data can't
   support a figure, none is given.
6. Records that can't all be true are refused, with their line numbers. No table is made from them.
7. Unless `--to` is given, no life expectancy or adjusted rate rests on a year that has no entry in
   December.
8. No life expectancy or adjusted rate rests on a band of all regions together that spans more than
   50 years of age.
9. No line of the file is swallowed by another: each is read as its own row, or the file is refused.

## Other rules
- Of one person's entries on one day, a birth comes first and a death last. The others keep the
  file's order.
- A line ends with LF or CR LF, and an empty one is skipped. A lone CR is a mistake, unless it's
  inside a quoted cell.
- The line after an unclosed quote is read as a new row, so its own mistake is listed too.
- People's ids are compared exactly, apart from surrounding spaces.
- A move within a region changes nothing.
- A death with no region, of somebody who has emigrated, is left out with a warning. With a region,
  it's refused.
- A `resident` entry has to be the person's first.
- Region names that differ only in case, surrounding spaces or how an accent was typed are the same
  region. No region may be called "All regions". Regions are sorted by code point, ignoring case.
- "All regions", the register's own age mix and the borrowed age pattern cover every region in the
  file, whichever ones `--region` prints. The age mix covers all the chosen years, even with
  `--each-year`.
- `lived` leaves out ages with no days and no deaths. A rate with no time lived is blank.
- At most 20 mistakes are listed, and the rest are counted. Contradictions are looked for once every
  row can be read. Messages give line numbers, and never a person's id.
- A warning goes to standard error if the first death comes after the first year, if the entries end
  before December of the last year, or if somebody is counted at age 115 or more.
- A year with no entry in December is refused only if nothing else is wrong with the file or the
  request. `resident` entries of more than one year come just before it, after every other refusal.
  A refused run prints no warnings.
- The years aren't guessed across a gap of more than 115 years between entries, which is probably a
  stray date. That goes for `resident` entries too. `--from` and `--to` then have to be given.
- In CSV output, a region name that a spreadsheet would run as a formula gets a ' before it.
