# Regional life tables

`lifetables` turns population register entries into years lived, death rates and life expectancy by
region. It cuts each life at birthdays, new years and moves, so that regions whose residents differ
greatly in age can be compared.

## Try it

    stet build -o tmp/lifetables
    tmp/lifetables sample > tmp/register.csv    # 200,000 made-up people, in five invented regions
    tmp/lifetables compare tmp/register.csv

```
Regions compared, 2020 to 2024

Region       Period        Years lived  Deaths  Crude rate  Adjusted rate      ±  Life expectancy     ±  Note
Bruksbygden  2020 to 2024    202,543.8   1,735       856.6        1,033.4   49.3            81.50  0.50  widened: 0 to 29, 30 to 39
Lillön       2020 to 2024     10,004.6      91       909.6          916.1  189.5            82.42  2.11  widened: 0 to 64, 65 to 74, 90+
Lärdomsby    2020 to 2024    196,756.1     365       185.5          965.3  145.6            82.49  0.95  widened: 0 to 14, 15 to 24, 25 to 34, 35 to 44, 90+
Solkusten    2020 to 2024    203,459.1   2,314     1,137.3          669.4   27.7            85.55  0.47  widened: 0 to 44, 45 to 54
Storstaden   2020 to 2024    412,756.2   1,698       411.4          830.4   41.8            83.41  0.46  widened: 1 to 24, 30 to 39
All regions  2020 to 2024  1,025,519.7   6,203       604.9          807.1   20.3            83.62  0.26  widened: 1 to 9, 10 to 19

Rates are deaths per 100,000 years lived. ± gives a 95% confidence interval.
Age bands are widened until each has at least 10 deaths and 20 years lived.
Rates are adjusted to the European Standard Population of 2013. Life expectancy is at birth.
```

Solkusten has the highest crude rate because its residents are old. Adjusted, it has the lowest.

    tmp/lifetables changes tmp/register.csv                       # each year's population changes
    tmp/lifetables table tmp/register.csv --region Lillön         # a life table
    tmp/lifetables lived tmp/register.csv --from 2024 --csv       # days and deaths by year and age
    tmp/lifetables compare tmp/register.csv --each-year --age-mix register

`--region` can be repeated. The rows then keep the options' order, and each region, group or "All
regions" is printed once, where it was first chosen.

`--help` after a command lists its options, and `-` as the file reads standard input. The exit code
is 1 if the file has mistakes, which are listed by line, and 2 for any other failure. Ten years of
10.5 million people (16 million rows) take about 17 seconds and 2.6 GB of memory, and half as long
again with `--by-sex`. That's for five regions. With 290, grouped or not, it's about 40 seconds, and
a minute and a half with `--by-sex`.

## Women and men

With `--by-sex`, each region has its rows for `women`, then `men`, then `both`. The `both` rows have
the figures and notes of a run without the option. `sample --by-sex` makes a register in which men
die at 1.5 times the women's rate, at every age:

    tmp/lifetables sample --by-sex --people 10500000 --from 2015 --to 2024 | tmp/lifetables compare - --by-sex

```
Regions compared, 2015 to 2024

Region       Sex    Period          Years lived   Deaths  Crude rate  Adjusted rate     ±  Life expectancy     ±  Women less men     ±  Note
Bruksbygden  women  2015 to 2024   10,922,810.4   98,835       904.8        1,092.3   7.0            81.07  0.07
Bruksbygden  men    2015 to 2024   10,764,391.5  127,824     1,187.5        1,628.3   9.6            77.30  0.07
Bruksbygden  both   2015 to 2024   21,687,202.0  226,659     1,045.1        1,335.8   5.7            79.08  0.05            3.76  0.10
Lillön       women  2015 to 2024      545,770.8    5,250       961.9          860.1  23.4            83.15  0.30                        widened: 1 to 29
Lillön       men    2015 to 2024      533,878.8    6,499     1,217.3        1,253.2  31.1            79.67  0.32                        widened: 1 to 14, 15 to 24, 25 to 34
Lillön       both   2015 to 2024    1,079,649.7   11,749     1,088.2        1,038.8  18.9            81.36  0.22            3.47  0.44  widened: 1 to 14, 15 to 24
Lärdomsby    women  2015 to 2024   10,613,562.0   24,085       226.9          917.9  14.6            82.66  0.12
Lärdomsby    men    2015 to 2024   10,585,318.3   33,367       315.2        1,381.7  20.9            78.89  0.10
Lärdomsby    both   2015 to 2024   21,198,880.3   57,452       271.0        1,129.0  12.2            80.68  0.08            3.77  0.15
Solkusten    women  2015 to 2024   10,799,271.8  128,269     1,187.8          676.7   3.8            85.44  0.07                        widened: 10 to 19
Solkusten    men    2015 to 2024   10,584,407.1  166,224     1,570.5        1,004.1   4.9            81.75  0.07
Solkusten    both   2015 to 2024   21,383,678.9  294,493     1,377.2          830.8   3.0            83.49  0.05            3.69  0.10
Storstaden   women  2015 to 2024   22,223,326.7  100,840       453.8          837.0   5.4            83.43  0.06
Storstaden   men    2015 to 2024   22,008,609.4  134,814       612.6        1,246.9   7.3            79.76  0.05
Storstaden   both   2015 to 2024   44,231,936.2  235,654       532.8        1,026.6   4.4            81.49  0.04            3.67  0.08
All regions  women  2015 to 2024   55,104,741.9  357,279       648.4          823.6   2.7            83.49  0.03
All regions  men    2015 to 2024   54,476,605.2  468,728       860.4        1,218.8   3.6            79.75  0.03
All regions  both   2015 to 2024  109,581,347.0  826,007       753.8        1,007.9   2.2            81.51  0.02            3.74  0.05

Rates are deaths per 100,000 years lived. ± gives a 95% confidence interval.
Age bands are widened until each has at least 10 deaths and 20 years lived.
Rates are adjusted to the European Standard Population of 2013. Life expectancy is at birth.
```

The true life expectancies, from the sample's death rates, are:

| Region | Women | Men | Women less men |
|-|-|-|-|
| Bruksbygden | 81.10 | 77.41 | 3.69 |
| Lillön, Storstaden | 83.44 | 79.81 | 3.64 |
| Lärdomsby | 82.59 | 78.94 | 3.66 |
| Solkusten | 85.42 | 81.82 | 3.61 |

- Each sex's bands are widened by its own data, and borrow their age pattern from the same sex in all
  regions. The reasons for blank figures are judged for each sex by itself, so "all regions" and "the
  whole file" then mean that sex's part. Men can be blank where women aren't.
- All rows have one age mix. With `--age-mix register`, it's that of both sexes together.
- "Women less men" (`sex_gap` in CSV) is in the `both` rows, and is blank if either sex has no life
  expectancy. Its margin is the square root of the sum of their two squared margins. Both are worked
  out before rounding.
- A region with nobody of one sex still has that sex's rows, except in `lived`.
- The years, the regions, the warnings and every refusal go by the whole file.

## Counties from municipalities

`--group NAME=REGION,REGION,...` makes those regions one region, called NAME, in `changes`, `lived`,
`table` and `compare`. It can be repeated, and works with every other option.

    tmp/lifetables changes tmp/register.csv --from 2024 \
      --group Kusten=Solkusten,Lillön --group Storstaden=Storstaden,Lärdomsby

```
Population changes, 2024

Region       Year  Opening  Births  Moved in  Immigrated  Deaths  Moved out  Emigrated  Closing
Bruksbygden  2024   41,002     473       757         383     360        672        196   41,387
Kusten       2024   43,046     343       804         381     490        612        211   43,261
Storstaden   2024  124,026   1,651       977       1,078     459      1,254        637  125,382
All regions  2024  208,074   2,467     2,538       1,842   1,309      2,538      1,044  210,030
```

- A group's rows replace those of its regions, and are sorted by name among the others. Its bands and
  figures come from its own days and deaths. It may have just one region.
- A move between two of its regions is neither "Moved in" nor "Moved out", for the group or for "All
  regions". Apart from that, "All regions" and the regions outside the groups keep their figures.
- NAME ends at the first `=`, and commas separate the regions. So a region with a comma in its name
  can't be grouped. Spaces around each name are dropped, and names are matched as for `--region`.
- NAME may be that of one of the group's own regions, and is printed as the option spells it.
  `--region` can choose a group by it.

These print no table, and exit with 2:
- A group with no `=`, or with a blank NAME or region.
- A region that isn't in the file, or that's in two groups.
- A NAME that's "All regions", another group's, or that of a region outside this group.
- `--region` with a region that's in a group, unless that's also the group's NAME.

## The register file

It's UTF-8 with commas. Columns may be in any order, and other columns are ignored. Rows may be in
any order too, except that one person's moves, immigrations and emigrations on the same day have to
be listed as they happened. Otherwise the file may be refused, or the person put in the wrong region.

A row is one line. A quoted cell may have commas and doubled quotes, but a quote that's still open at
the end of its line is a mistake. So a note of several lines is refused, and so is a ditto mark (`"`).

```csv
person,date,event,region,born
1,2020-01-01,resident,Skåne,1941-07-01
2,2020-03-15,birth,Skåne,
1,2020-10-01,move,Halland,
2,2021-05-20,emigration,,
1,2021-12-02,death,,
```

| Event | `region` | `born` |
|-|-|-|
| `resident`: in the opening population, on 1 January | where they live | required |
| `birth` | where they live | optional |
| `immigration` | where they settle | required in a person's first entry |
| `move` | where they move to | optional |
| `emigration`, `death` | optional, and has to be where they lived | optional |

With `--by-sex`, the file needs a `sex` column, which is otherwise ignored. `F`, `K` or `2` is a woman
and `M` or `1` a man, in either case. A person's first entry in time has to give their sex, even if
it's a birth, and that sex holds for life. Later entries may leave it blank. If they give the other
sex, a warning counts those people and gives the lowest such line.

The tables cover whole years, from that of the `resident` entries (or else the first entry) to that
of the last entry. Use `--from` and `--to` if the file isn't complete for all of those.

Without `--from`, the `resident` entries all have to be of one year. Otherwise `changes`, `lived`,
`table` and `compare` print no table, name the earliest and the latest of those years, each with its
first `resident` line, and exit with 2. `--from` can't be before the latest of them.

Time that the file doesn't cover would count as lived, with no deaths. So without `--to`, `table` and
`compare` need an entry dated in the December of every year that they would cover. Any event counts,
in any region of the file, but a date in the `born` column doesn't. Otherwise they print no table,
name the earliest year without one and exit with 2, even with `--from` or `--each-year`. With `--to`,
you vouch for all the years, so give `--from` too, or a stray early date can be the first. `changes`
and `lived` don't have this rule, so use them to see where a file starts and ends.

Missing deaths would make everybody seem to live longer. The deaths *jump* between two consecutive
years of the table if one has at least 100 and the other under half as many. They're counted as in
`changes`, for "All regions" and both sexes, whatever is printed. Without `--to`, `table` and `compare`
then print no table, name the earliest jump and exit with 2, even with `--from` or `--each-year`. With
`--to`, and in `changes` and `lived`, the table is printed, and the jump is the last warning.

A file can't show for certain what's missing. Smaller losses, such as one region's deaths, still pass,
and so does a loss that all the table's years share, or any in a table of one year. So look at the
deaths in `changes` first. An extract that ends during December passes too. So does a stray date in
the December after the last real year, if that year has under 100 deaths.

## Method

- An event takes effect as its day begins. So the day of a birth or an arrival is lived in the
  region, and the day of a death or a departure isn't. A year lived is 365.25 days.
- The age groups are 0, 1 to 4, 5 to 9 and so on, up to 95+. From the youngest up, they're joined
  into wider bands until each has 10 deaths and 20 years lived (`--min-deaths`, `--min-years`). What's
  left over at the top joins the band below. The Note column says which bands were widened.
- Within a widened band, each group gets the rate of all regions together, scaled to give the band's
  own number of deaths. One flat rate would let the region's age mix back in. But where the bands of
  all regions together are widened too, their rate is flat, and the age mix does get back in. So give
  the whole register, and choose with `--region`.
- The life table takes the rate to be constant within a group. The adjusted rate weights the same
  rates by the European Standard Population of 2013, or by the register's own ages.
- Both are left blank, with the reason, if all ages together have too little data, if the last band
  starts below 70, or if nobody lived in one of the groups below it. They're also blank if all regions
  together have under 20 years lived (`--min-years`) from age 90 up, as in a file that leaves out the
  old.
- If none of those reasons applies, but a band of all regions together spans more than 50 years of
  age, they're blank with "too little data in the whole file". That goes for every region in that
  period, and for "All regions". "0 to 49" passes and "1 to 54" doesn't, and the last band counts as
  ending at 99. A region's own bands may be wider. With `--each-year`, each year is judged by itself.
  A file that only just passes can still be off by half a year or more.
- If none of those applies either, they're blank with "too small a population" if the region's
  expected deaths are under three times `--min-deaths`. Those are the deaths that its days lived would
  give at the rates that widened bands borrow from all regions, for the same period and sex. Their
  total is rounded to a whole number, halves up. The region's own deaths don't lift this. A tiny region
  has enough deaths for a life table only when it's been unlucky, so you'd only ever see its bad years.
  A region just over the limit can still come out a little low. A group is judged as a region, and
  with `--by-sex` and `--each-year`, each sex and year is judged by itself.
- The 95% margins are approximate. They take each band's deaths as a Poisson count, and the pattern
  of all regions as exact, so they're too narrow for a region with few old people.

## What's proved and what's tested

The proofs start from the entries and options that have been read, and end at the counts of people,
days and deaths. They cover every input on which the program doesn't crash. src/histories.stet says
what entries mean, and src/figures.stet what each count means.

Two gaps apply to all the points below. These are only tested:
- That a table lists each region or group that you asked for once, and that the name on a row is that
  of the region it counts.
- That the counts, blanks and notes worked out for `compare` are printed in the right rows.

Proved:
- **Stays.** A stay is a person's unbroken time in one region. Stays start and end just as the entries
  say, with the right regions, dates and date of birth. On each day a person is counted once, where
  their latest entry puts them, or nowhere if they haven't arrived, have left or have died. Entries
  are taken by date, and on one day a birth comes first, a death last and migrations in the order
  given.
- **Contradictions.** A person's entries are refused exactly if one can't be true after those before
  it, or the first lacks something that it needs, such as the sex with `--by-sex`. The line of the
  first such entry is found. Then no table is made.
- **Counts.** For any regions and any of the chosen years, the days and deaths at each age and in
  each age group, and each column of `changes`, are what the stays of all the people add up to,
  apart from the moves within a group. Every day and death counts once, under its own age, year and
  region. "All regions" has every stay once.
- **Groups.** A group has just the regions that its option lists, and no region is in two groups. Its
  days and deaths are exactly those of its regions together, for each sex too. The moves between its
  regions are taken off both "Moved in" and "Moved out", for it and for "All regions". No other count
  depends on the groups, and the points below hold for a group as for a region.
- **Women and men.** With `--by-sex`, everybody who is counted has the sex of their first entry. The
  counts for `women` and `men` are what those people's stays add up to, and women plus men equal
  `both` in every count. The next five points hold for each sex too, and a row's Sex cell names
  those whom it counts. Without the option, every row counts everybody.
- **The rows of `changes`.** Each listed region has one for each year, with those counts. Opening
  population plus births and arrivals, less deaths and departures, equals closing population, which
  is counted by itself. Each year opens as the one before it closed. That holds for "All regions" too.
- **The rows of `lived`** for a region and year have those days and deaths. No age has two rows, and
  none that has days or deaths is left out.
- **What `table` and `compare` start from.** A region starts from its own days and deaths in the
  period, by age group. The age pattern that it borrows comes from all regions, for the same period
  and sex. The register's age mix is the days lived by both sexes in all regions in all the chosen
  years. Every adjusted rate in a table is worked out with the same age mix.
- **Widening** puts each age group in exactly one band, and loses no day or death. Each band has
  enough data unless all ages together have too little, and none could have ended sooner. A life
  table has a row for each band, with its deaths, which says "widened" exactly if it was. A
  comparison that gives figures says "widened" exactly if some band was.
- **Blank figures.** Life expectancy and the adjusted rate are blank if one of the six reasons under
  Method applies. The expected deaths are an exact fraction, so no rounding error lets a region
  through. That the figures are printed otherwise, and which reason is given for a blank, are only
  tested.
- **The years** follow `--from` and `--to`, and never start before a `resident` entry's year. Without
  `--to`, they end with the last entry's, and a life table or a comparison is made only if each has
  an entry in December and the deaths don't jump between them. If that's so, or with `--to`, these two
  rules refuse none. That the jump that's named is the earliest, and the warning of it, are only tested.
  A first or last year is never guessed across more than 115 years between entries.
- **One opening year.** Without `--from`, a table is made only if every `resident` entry is of its
  first year. This rule refuses no file whose `resident` entries are all of one year. So if a file's
  only `resident` entry is dated late, the years before it are left out.

Checked on every run: no stay starts before the person's birth, or ends before it starts.

Only tested:
- Reading the file: its cells, its bad rows, and which rows are the same person, region or sex. It's
  proved that no quote stays open into the next line, but only tested that each line after the
  header is then an entry or a mistake, unless it's empty.
- Reading the options and passing them on. That includes the periods that `--each-year` gives, and
  that `--by-sex` gives each region its `women`, `men` and `both`, in that order.
- The first year, if there's no `--from` and no `resident` entry. That a jump of 115 years or less is
  accepted, and that `--from` lets `resident` entries of several years through.
- Matching the names in `--group`, which groups are refused and how their rows are sorted. That a
  group's "Moved out" is just the moves that left it. Both models below cover groups, and
  test/groups.sh compares 290 grouped municipalities with a register of their counties.
- Joining the rows of `lived`, `table` and `compare` into their tables, the cells that aren't named
  above, and the headings and layout. `changes` and `lived` are compared with a model that follows
  each person a day at a time.
- Years lived, rates, life expectancy and margins, which are floating-point numbers. That includes
  how a band borrows its age pattern, and so how far a region's age mix biases its figures. Every
  cell of `table` and `compare` is compared with a separate model (src/model.tests), with and without
  `--each-year` and `--by-sex`, and for both age mixes. Life expectancy is also compared with the
  known truth of a made-up register as large as Sweden's, with and without sexes.
- The gap between women and men. It's proved to be blank if either sex has too little data for a life
  expectancy. That it's taken from the right two rows, and its value, are only tested.
- The European weights. Each is compared with a second copy that names its ages
  (src/eurostat.tests). That copy was written from memory, and not checked against Eurostat's report.
- That the rule on expected deaths keeps out the bad years. test/unlucky.sh tries it on a region of 300
  people, in 200 made-up registers.
- Messages, warnings and exit codes, the list of contradictions that's printed, and which refusal
  comes first.
