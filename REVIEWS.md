# Reviews

## 2027-01-07, after `--group` (8c2e3dd)

No bug found.

### What was tried
- 600 random registers against a separate model in Python, with random groups, years, `--by-sex`,
  `--each-year`, minimums and age mixes. They had shuffled rows, several events on one day, leap days
  and new years. These all agreed: the counts of `changes` and `lived`, the bands' deaths and the life
  expectancy at birth in `table`, and the adjusted rates, life expectancies, gaps, margins and blanks
  in `compare`.
- Each refusal of `--group`, and odd names: Håbo beside Habo, `=`, commas, quotes, formulas and
  control characters.
- Files that were empty, doubled, cut short, linked, piped, in Latin-1 or UTF-16, or had a byte-order
  mark, odd line ends, stray quotes or a 2 MB row. The years 0 and 9999, the largest minimums, and a
  full disk.
- 10.5 million people in 5, 21, 290 and 6,000 regions. Grouped into 21 counties, 290 municipalities
  gave the same `compare --by-sex` as a register of the counties. Also 200,000 regions, and one person
  with a million moves.

### For the owner to decide
Each of these follows from a rule or a gap that README.md or NOTES.md gives, so none counts as a bug.
But each could hurt a user, and none gets a warning. Worst first. Unless it says otherwise, the input
is `sample`, for which `compare` gives "All regions" a life expectancy of 83.62 ± 0.26.

1. **Deaths that haven't been delivered.** Without the deaths of 2024, it's 85.98 ± 0.29. Without
   those of 2022 it's 86.09, and without those from July 2024 on, 84.71. If only Solkusten's deaths of
   2024 are missing, it goes from 85.55 to 87.81. Should a year with no deaths at all be refused?
2. **One stray date in the next December.** Adding `x,2025-12-05,birth,Lillön,` gives 85.57 ± 0.26,
   for 2020 to 2025.
3. **An extract that ends on 1 December.** Cut after 2024-12-01, `--from 2024` gives 84.40 ± 0.59,
   where the whole year gives 83.62.
4. **A tiny region gets figures only when it has had unusually many deaths,** since it needs two bands
   of 10. README.md doesn't mention this effect. With `sample --people 30000` and the seeds 1 to 200,
   Lillön (300 people, truly 83.44) got a life expectancy 13 times. All 13 were too low, by 4.2 years
   on average. Seed 107 gives 75.85 ± 5.57. With 2,000 people, it was 0.1 too low on average.
5. **A file that stops in the early 90s.** `sample --people 2000000 --from 2024 --to 2024` gives
   83.72 ± 0.19. Without those born before 1934, it gives 84.83 ± 0.47.
6. **Margins that are too narrow.** Over 200 seeds, Lärdomsby's 95% interval held the truth 90% of
   the time. The other regions' did 94% to 98% of the time.
7. **One `resident` entry in a file that has no others drops the years before it.** With the sample's
   `resident` entries changed to `immigration`, adding `x,2024-01-01,resident,Lillön,1980-01-01` makes
   the tables cover only 2024. The title and the Period column do say so.
8. **Small slips in a file that still pass.** Two moves on one day in the wrong order leave the person
   in the wrong region, and listing both twice counts four moves. The ids `ab1` and `AB1` count as two
   people. A doubled, no-break or zero-width space in a name makes another region, which a group then
   leaves out.
9. **Time, for the very job that `--group` is for.** `compare --by-sex` on 10.5 million people took
   101 seconds for 290 municipalities in 21 groups, and 39 for a register of the 21 counties. With
   6,000 regions it took 144. Each was timed once.

### What's called proved
In a scratch copy, these slips together still passed `stet prove`: giving every ungrouped region the
first one's name, printing each region twice and "All regions" never, giving the rows of `compare` the
wrong Region, Sex and Deaths and no Note, and dropping `--group` and `--from` on their way from the
command line. The program has none of them, but README.md read as if the proofs ruled them out. It
now says that those parts are only tested.

## 2027-01-07, a second look at the same program (874ebd2)

No bug found.

### What was tried
This looked where the review above didn't.
- Refusals and warnings, on 20,000 small random registers against a separate model in Python. They had
  missing, doubled and altered entries, junk and empty lines, shuffled columns and both line ends.
  The exit codes, the line of each mistake and contradiction, and all five warnings agreed.
- Every cell of `table`, on 299 registers against a second model that starts from the counts of
  `lived`. That covered risks, survivors, life expectancies and margins at all ages, and each of the
  five reasons for a blank. In all four commands, the terminal's cells matched those of `--csv`.
- Rule 5, on registers built to have just their expected deaths. In a file of 2.5 million people, a
  young, an old and an average region with the same death rates came within 0.15 years of each other.
  Also `--min-deaths` from 1 to 60, on 200 samples.
- The ticket's "as before, and no slower", against a build of c2b428e. The tables were the same, and
  `compare` on 10.5 million people took 14.5 to 16.1 seconds, against 14.8 to 14.9 (three runs each).
  Sorted by date, with ids like personal numbers, that register gave the same table in 22 seconds.
- Repeated, joined, misplaced and malformed options. `sample` at the ends of its years and seeds.
  Closed streams, a slow pipe, and the program piped into itself. A negative gap in CSV beside a name
  that needs escaping. README.md's three printed tables, and its true life expectancies.

### For the owner to decide
These add to the nine above. Each follows from a documented rule or could fairly be wanted, so none
counts as a bug. Worst first.

10. **One early death silences the warning about missing deaths.** Take everybody who died before 2022
    out of `sample`, as in an extract of those alive that year. `compare` gives 87.97 ± 0.33 instead of
    83.62, and warns you to use `--from 2022`, which gives 83.65. Now add
    `x,2020-01-01,resident,Lillön,1950-01-01` and `x,2020-06-01,death,,`. It's still 87.97, with no
    warning. A death abroad silences it too, though that death is left out of the tables. Refusing a
    year with no deaths, as point 1 asks, wouldn't catch the first of these.
11. **A file that only just passes the 50-year rule can be off by over five years.** README.md says
    "half a year or more". Take one region for one year, with the sample's base death rates (truly
    83.44) and just its expected deaths. Give it 3,000 births' survivors at each age under 35, and a
    hundredth as many from 35 up, which is 106,000 people. It gets 77.82 ± 6.33, from the band "35 to
    84". Other such mixes gave up to 87.02. With 903,000 people and `--min-deaths 50`, one gave
    77.94 ± 3.17, so the margin needn't cover the error. These mixes are extreme, but an extract of
    students or recent immigrants could come near them.
12. **A region that's chosen twice is printed twice.** `compare --region Lillön --region lillön` gives
    two equal rows, and `changes` does likewise, so a sum of the CSV counts the region twice. README.md
    speaks of a table listing "each region or group that you asked for once". Chosen regions also come
    in the options' order, not by name, which neither README.md nor NOTES.md says.
