# Notes

## Open questions
SPEC.md is a short brief, so these were decided here. The owner may want them otherwise.
- **Immigration and the opening population.** The brief lists births, moves, emigrations and deaths.
  With those alone, nobody could be born abroad or come back, and a file would have to reach back to
  every birth. So there are two more events, `immigration` and `resident`.
- **Too little data** is taken to mean fewer than 10 deaths or 20 years lived. Both are options.
- **The common age mix** is the European Standard Population of 2013, unless the user asks for the
  register's own.
- **Somebody born on 29 February** turns a year older on 1 March in a common year.

## Rules that must always hold
1. Every day that a person is resident counts once, under the age, year and region of that day. No
   other day counts.
2. Every death of a resident counts once, under the age, year and region in which it happened.
3. Opening population plus births and arrivals, less deaths and departures, equals closing
   population exactly, and each year opens as the one before it closed.
4. A band with too little data is widened, and the table says so. Widening loses no day or death.
5. Regions with the same death rates in each band get the same life expectancy and adjusted rate,
   however old their residents are.
6. Records that can't all be true are refused, with their line numbers. No table is made from them.
