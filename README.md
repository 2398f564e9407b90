# Regional life tables

`lifetables` is for analysts who need to compare regions whose residents differ greatly in age. It
reads a population register's births, moves, migrations and deaths, and cuts each life at birthdays,
new years and moves. From the time actually lived in each region, it works out death rates, life
expectancy and rates adjusted to a common age mix.

Start with [Compare regions](#compare-regions) and [The register file](#the-register-file), and read
[Before you publish](#before-you-publish). The later sections give the full rules, and
[what is proved](#what-is-proved-and-what-is-only-tested).

## Compare regions

These commands build the program, make up a register of 200,000 people in five invented regions, and
compare those regions.

    stet build -o tmp/lifetables
    tmp/lifetables sample > tmp/register.csv
    tmp/lifetables compare tmp/register.csv

```
Regions compared, 2020 to 2024

Region       Period        Years lived  Deaths  Crude rate  Adjusted rate      ±  Life expectancy     ±  Note
Bruksbygden  2020 to 2024    202,543.8   1,735       856.6        1,033.4   49.3            81.50  0.50  widened: 0 to 29, 30 to 39
Lillön       2020 to 2024     10,004.6      91       909.6          916.1  189.5            82.42  2.11  widened: 0 to 64, 65 to 74, 90+
Lärdomsby    2020 to 2024    196,756.1     365       185.5          965.3  145.6            82.49  0.95  widened: 0 to 14, 15 to 24, 25 to 34, 35 to 44, 90+
Solkusten    2020 to 2024    203,459.1   2,314     1,137.3          669.4   27.7            85.55  0.47  widened: 0 to 44, 45 to 54
Storstaden   2020 to 2024    412,756.2   1,698       411.4          830.4   41.8            83.41  0.46  widened: 1 to 24, 30 to 39
All regions  2020 to 2024  1,025,519.7   6,203       604.9          807.1   20.3            83.62  0.26  widened: 1 to 9, 10 to 19

Rates are deaths per 100,000 years lived. ± gives a 95% confidence interval.
Age bands are widened until each has at least 10 deaths and 20 years lived.
Rates are adjusted to the European Standard Population of 2013. Life expectancy is at birth.
```

Solkusten has the highest crude rate, because its residents are old. Once the rates are adjusted to
one age mix, it has the lowest. The Note column lists the ages that had too little data and were
joined into wider bands.

Three more commands show what lies behind a comparison.

    tmp/lifetables changes tmp/register.csv                   # each year's population changes
    tmp/lifetables lived tmp/register.csv --from 2024 --csv   # days and deaths by year and age
    tmp/lifetables table tmp/register.csv --region Lillön     # a life table

`--help` after a command lists its options, and `-` as the file reads standard input. The exit code
is 1 if the file has mistakes, which are listed by line, and 2 for any other failure.

Ten years of 10.5 million people (16 million rows) in five regions take about 17 seconds and 2.6 GB
of memory, and half as long again with `--by-sex`. With 290 regions, grouped or not, they take about
40 seconds, or a minute and a half with `--by-sex`.

## The register file

A register is a CSV file in UTF-8, with commas. Each row is one entry, which is something that
happened to one person.

```csv
person,date,event,region,born
1,2020-01-01,resident,Skåne,1941-07-01
2,2020-03-15,birth,Skåne,
1,2020-10-01,move,Halland,
2,2021-05-20,emigration,,
1,2021-12-02,death,,
```

| Event | `region` | `born` |
|-|-|-|
| `resident`: in the opening population, on 1 January | where they live | required |
| `birth` | where they live | optional |
| `immigration` | where they settle | required in a person's first entry |
| `move` | where they move to | optional |
| `emigration`, `death` | optional, and has to be where they lived | optional |

Columns may be in any order, and other columns are ignored. Rows may be in any order too, except that
one person's moves, immigrations and emigrations on the same day have to be listed as they happened.

A row is one line. A quoted cell may have commas and doubled quotes, but a quote that's still open at
the end of its line is a mistake. So a note of several lines is refused, and so is a ditto mark (`"`).

With `--by-sex`, the file needs a `sex` column, which is otherwise ignored. `F`, `K` or `2` is a woman
and `M` or `1` a man, in either case. A person's first entry in time has to give their sex, even if
it's a birth, and that sex holds for life. Later entries may leave it blank. If they give the other
sex, a warning counts those people and gives the lowest such line.

## Before you publish

Each of these limits can give you a wrong figure with no warning.

**A file can't show for certain what's missing,** and missing deaths make everybody seem to live
longer. So look at the deaths in `changes` first.
- A jump in the deaths, under [Years](#years), takes a loss of over half. A smaller loss passes, such as
  one region's deaths. So does a loss that all the table's years share, and any loss in a table of one
  year.
- One death in the first year, even a death abroad, silences the warning that the deaths start late.
- An extract that ends during December passes. So does a stray date in the December after the last
  real year, if that year has under 100 deaths.
- If a file's only `resident` entry is dated late, the years before it are left out.

**Some slips in a file still pass.**
- A doubled or invisible space inside a name makes another region, which a `--group` then leaves out.
  That includes a no-break or a zero-width space.
- If one person's moves, immigrations or emigrations on one day are in the wrong order, the file may
  be refused, or the person may be put in the wrong region.

**With little data, a region's age mix can still bias its figures.**
- A widened band borrows its age pattern from all regions together, so a small region's figures depend
  a little on which other regions are in the file. Where the bands of all regions together are widened
  too, their rate is flat, and the age mix gets back in. So give the whole register, and choose with
  `--region`.
- A file that only just passes the 50-year rule, under [Blank figures](#blank-figures), can give a life
  expectancy that's off by over five years. The margin needn't cover that error. An extract of students
  or of recent immigrants could come near this.
- A file whose ages stop in the early 90s still gets figures, and its life expectancy can be 1.5 years
  too high.
- A region that only just escapes "too small a population" can come out a little low.

**The 95% margins are approximate.** They take each band's deaths as a Poisson count, and the pattern
of all regions as exact, so they're too narrow for a region with few old people.

**The European weights haven't been checked against Eurostat's report.** They're tested against a
second copy, in src/eurostat.tests, but that was written from memory.

## Choosing what to print

### Years

The tables cover whole years, from that of the `resident` entries (or else the first entry) to that
of the last entry. Use `--from` and `--to` if the file isn't complete for all of those. `--from` can't
be before the latest `resident` entry's year. `table` and `compare` take the years together, unless
you give `--each-year`.

In four cases the program doubts the years, prints no table and exits with 2.
1. **More than 115 years pass between entries,** of any kind, so one date is probably a stray. A first
   or last year is never guessed across them, and you have to give it.
2. **The `resident` entries are of more than one year,** and there's no `--from`. The message names the
   earliest and the latest of those years, each with its first `resident` line.
3. **A year of the table has no entry dated in December.** Time that the file doesn't cover would count
   as lived, with no deaths. Any event counts, in any region of the file, but a date in the `born`
   column doesn't. The message names the earliest such year.
4. **The deaths jump,** which means that one of two consecutive years of the table has at least 100 and
   the other has under half as many. They're counted as in `changes`, for "All regions" and both sexes,
   whatever is printed. The message names the earliest jump.

The last two stop only `table` and `compare`, even with `--from` or `--each-year`, but not with `--to`.
With `--to` you vouch for all the years, so give `--from` too, or a stray early date can be the first.
Use `changes` and `lived` to see where a file starts and ends. Whenever a table is printed despite a
jump, the jump is the last warning.

### Regions

`--region` prints only that region, and can be repeated. The rows then keep the options' order, and
each region, group or "All regions" is printed once, where it was first chosen.

### Counties from municipalities

`--group NAME=REGION,REGION,...` makes those regions one region, called NAME, in `changes`, `lived`,
`table` and `compare`. It can be repeated, and works with every other option.

    tmp/lifetables changes tmp/register.csv --from 2024 \
      --group Kusten=Solkusten,Lillön --group Storstaden=Storstaden,Lärdomsby

```
Population changes, 2024

Region       Year  Opening  Births  Moved in  Immigrated  Deaths  Moved out  Emigrated  Closing
Bruksbygden  2024   41,002     473       757         383     360        672        196   41,387
Kusten       2024   43,046     343       804         381     490        612        211   43,261
Storstaden   2024  124,026   1,651       977       1,078     459      1,254        637  125,382
All regions  2024  208,074   2,467     2,538       1,842   1,309      2,538      1,044  210,030
```

- A group's rows replace those of its regions, and are sorted by name among the others. Its bands and
  figures come from its own days and deaths. It may have just one region.
- A move between two of its regions is neither "Moved in" nor "Moved out", for the group or for "All
  regions". Apart from that, "All regions" and the regions outside the groups keep their figures.
- NAME ends at the first `=`, and commas separate the regions. So a region with a comma in its name
  can't be grouped. Spaces around each name are dropped, and names are matched as for `--region`.
- NAME may be that of one of the group's own regions, and is printed as the option spells it.
  `--region` can choose a group by it.

The program prints no table, and exits with 2, in these cases.
- A group has no `=`, or has a blank NAME or region.
- A region isn't in the file, or is in two groups.
- A NAME is "All regions", another group's, or that of a region outside this group.
- `--region` names a region that's in a group, unless that's also the group's NAME.

### Women and men

With `--by-sex`, each region has its rows for `women`, then `men`, then `both`. The `both` rows have
the figures and notes of a run without the option. The plain sample has no sexes, but `sample --by-sex`
makes a register in which men die at 1.5 times the women's rate, at every age.

    tmp/lifetables sample --by-sex --people 10500000 --from 2015 --to 2024 |
      tmp/lifetables compare - --by-sex --region Storstaden

```
Regions compared, 2015 to 2024

Region      Sex    Period         Years lived   Deaths  Crude rate  Adjusted rate    ±  Life expectancy     ±  Women less men     ±  Note
Storstaden  women  2015 to 2024  22,223,326.7  100,840       453.8          837.0  5.4            83.43  0.06
Storstaden  men    2015 to 2024  22,008,609.4  134,814       612.6        1,246.9  7.3            79.76  0.05
Storstaden  both   2015 to 2024  44,231,936.2  235,654       532.8        1,026.6  4.4            81.49  0.04            3.67  0.08

Rates are deaths per 100,000 years lived. ± gives a 95% confidence interval.
Age bands are widened until each has at least 10 deaths and 20 years lived.
Rates are adjusted to the European Standard Population of 2013. Life expectancy is at birth.
```

The true life expectancies there, from the sample's death rates, are 83.44 for women and 79.81 for men.

- Each sex's bands are widened by its own data, and borrow their age pattern from the same sex in all
  regions.
- All rows have one age mix. With `--age-mix register`, it's that of both sexes together.
- "Women less men" (`sex_gap` in CSV) is in the `both` rows, and is blank if either sex has no life
  expectancy. Its margin is the square root of the sum of their two squared margins. Both are worked
  out before rounding.
- A region with nobody of one sex still has that sex's rows, except in `lived`.
- The years, the regions, the warnings and every refusal go by the whole file.

## Method

An event takes effect as its day begins. So the day of a birth or an arrival is lived in the region,
and the day of a death or a departure isn't. A year lived is 365.25 days.

The age groups are 0, 1 to 4, 5 to 9 and so on, up to 95+. From the youngest up, they're joined into
wider bands until each has 10 deaths and 20 years lived (`--min-deaths`, `--min-years`). What's left
over at the top joins the band below.

One flat rate for a widened band would let the region's age mix back in. So each of its age groups
gets the rate of all regions together, scaled to give the band's own number of deaths.

The life table takes the rate to be constant within an age group. The adjusted rate weights the same
rates by the European Standard Population of 2013. With `--age-mix register`, it weights them by the
days lived in all the file's regions in all the chosen years, even with `--region` or `--each-year`.

### Blank figures

The life expectancy and the adjusted rate are left blank for six reasons. The Note column gives the
first that applies.

| | The note says | It applies when |
|-|-|-|
| 1 | too little data | All ages together have too little data for one band. |
| 2 | too little data in old age | The last band starts below 70. |
| 3 | nobody aged … | Nobody lived in one of the age groups below the last band. |
| 4 | too few aged 90+ in all regions | All regions together have under 20 years lived (`--min-years`) from age 90 up. |
| 5 | too little data in the whole file | A band of all regions together spans more than 50 years of age. |
| 6 | too small a population | The region's expected deaths are under three times `--min-deaths`. |

The fifth is the 50-year rule. It blanks every region in that period, and "All regions" too. "0 to 49"
passes and "1 to 54" doesn't, and the last band counts as ending at 99. A region's own bands may be
wider.

The sixth is there because a tiny region has enough deaths for a life table only when it's been
unlucky, so you'd only ever see its bad years. Its expected deaths are those that its days lived would
give at the rates that widened bands borrow from all regions, for the same period and sex. Their total
is rounded to a whole number, halves up. The region's own deaths don't lift this.

A group is judged as a region. With `--each-year` and `--by-sex`, each year and sex is judged by itself,
so men can be blank where women aren't. "All regions" and "the whole file" then mean that part of it.

## What is proved and what is only tested

The proofs start from the entries and options that have been read, and end at the counts of people,
days and deaths. They cover every input on which the program doesn't crash. These things are proved.

- **Every day and death counts once,** under its own age, year and region. On each day a person is
  where their latest entry puts them. The rows of `changes` and `lived` have those counts.
- **The population balances.** Opening population plus births and arrivals, less deaths and departures,
  equals closing population, and each year opens as the one before it closed.
- **Entries that can't all be true make no table.** A person is refused exactly if one of their entries
  can't follow those before it, or the first lacks something that it needs. That entry's line is found.
- **Groups and sexes add up.** A group has exactly the days and deaths of its regions, and grouping
  changes no count but the moves. Women plus men equal `both` in every count.
- **`table` and `compare` start from the right counts,** which are the region's own and those of all
  regions, for the same period and sex. Every adjusted rate in a table has the same age mix.
- **Widening loses no day or death.** Each band has enough data, unless all ages together have too
  little, and none is wider than it has to be. A row with figures says "widened" exactly if one of
  its bands was.
- **The figures are blank if one of the six reasons applies.** "Women less men" is blank if either of
  the two life expectancies that it's given is.
- **The years follow `--from` and `--to`,** and no table is made in the four cases under
  [Years](#years), where they apply. The second of those rules refuses no file with one opening year.
  The last two refuse only what they describe, and nothing with `--to`.

Every run also checks that nobody's time in a region starts before their birth, or ends before it
starts.

Everything else is only tested, including these things.

- **Reading the file and the options** is tested, including which rows are the same person, region or
  sex, and which groups are refused. It is proved that no quote stays open into the next line.
- **Rates, life expectancy, margins and "Women less men"** are floating-point numbers. They're compared
  with a separate model, and life expectancy with the known truth of a made-up register as large as
  Sweden's. So how far an age mix can bias them is only tested. That the sixth reason keeps out the bad
  years is tried on a region of 300 people, in 200 made-up registers.
- **Putting a table together** is tested. That covers listing each region, sex and period once, under
  the right name and with the right cells, and taking "Women less men" from the right two rows. It also
  covers printing the figures when no reason applies, and a group's "Moved out" being just the moves
  that left it.
- **The rest of choosing the years** is tested. That covers the first year of a file with no `resident`
  entry, and letting through 115 years or less between entries, or several opening years with `--from`.
- **Messages, warnings and exit codes** are tested. That covers which refusal comes first, which jump
  is named, and which reason is given for a blank.

## Working on the program

`stet prove --thorough` checks the proofs, and `stet test --thorough --scripts` runs the tests. NOTES.md
has the rules that must always hold, and the smaller ones that this page leaves out.

In src/, `register` reads the file and `lives` turns each person's entries into stays, which `census`
and `ledger` count. `study` puts that together with what `years`, `areas` and `coverage` decide.
`bands`, `blanks` and `mortality` work out the figures, and `reports` makes the tables. For the proofs,
`histories` says what entries mean, and `figures` says what each count means.

The tests of whole commands are in src/end_to_end/, with a file for each subject. The scripts in test/
run large registers through the built program.
