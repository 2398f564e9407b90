// Turns one person's register entries into stays, and refuses entries that can't all be true.
import time { Date }
import ./histories {
  are_possible, are_read_alike, arrival, arrivals, can_be_first, can_happen, date_of_birth,
  date_of_death, departure, departures, ends_of, first_day, home_after, home_on, is_possible,
  latest_home, sex_in, starts_of, times_counted,
}
import ./sexes { Sex, SexCell }
import ./stays { Ending, Entrance, Exit, Stay }

// A region is its position in the register's list of regions.
pub type Event =
  | resident(region: Size)  // The person already lived there when the day began.
  | birth(region: Size)
  | immigration(region: Size)
  | move(to: Size)
  | emigration(from: Size?)
  | death(region: Size?)

pub data Entry {
  person: Size,
  line: Size,
  date: Date,
  event: Event,
  born: Date? = none,
  sex: SexCell = :unread,
}

pub table Conflict   | message: Str {
  no_beginning       | "no birth, immigration or resident entry comes before this one"
  no_date_of_birth   | "a person's first entry needs the date of birth, in the born column"
  no_sex             | "a person's first entry needs their sex, in the sex column"
  not_yet_born       | "the person wasn't born yet"
  born_that_day      | "somebody born on that day needs a birth entry"
  two_dates_of_birth | "the person has two dates of birth"
  not_first          | "this has to be the person's first entry"
  already_resident   | "the person immigrates, but already lives in the country"
  abroad             | "the person has emigrated, and hasn't come back"
  wrong_region       | "the person lives in another region"
  dead               | "the person has already died"
}

pub data Contradiction { line: Size, conflict: Conflict, previous_line: Size? }

pub type Life {
  pub readonly stays: List<Stay> = [],
  pub readonly death: Date? = none,           // This includes a death abroad, which ends no stay.
  pub readonly sex: Sex? = none,              // This is none if the sex column wasn't read.
  pub readonly other_sex_line: Size? = none,  // The lowest line that gives the other sex.
}
  // Nobody lives in two places at once, and nothing follows a death.
  claim every later in 0..@stays.size {
    every earlier in 0..later {
      @stays[earlier].ending is some(end)
        and end.exit != :death
        and end.date.day_number() <= @stays[later].start.day_number()
    }
  }
  claim @death is not none or @stays.all(stay => stay.ending is not some(end) or end.exit != :death)

// On one day, a birth comes first and a death last. Other entries keep the order that they came in.
table rank(event: Event) -> Int {
  :resident(_)                                  => 0
  :birth(_)                                     => 1
  :immigration(_) or :move(_) or :emigration(_) => 2
  :death(_)                                     => 3
}

pub fn in_order(entries: [Entry]) -> List<Entry> {
  claim is_permutation(result, entries)
  claim every later in 0..result.size {
    every earlier in 0..later { may_precede(result[earlier], result[later]) }
  }

  // The other entries of one day keep their order.
  claim every later in 0..result.size {
    every earlier in 0..later {
      if are_migrations_on_one_day(result[earlier], result[later]) {
        appears_before(entries, result[earlier], result[later])
      }
    }
  }

  entries.sorted_by(entry => (entry.date.day_number(), rank(entry.event)))
}

spec fn are_migrations_on_one_day(a: Entry, b: Entry) -> Bool {
  a.date == b.date
    and a.event is :immigration(_) | :move(_) | :emigration(_)
    and b.event is :immigration(_) | :move(_) | :emigration(_)
}

spec fn may_precede(a: Entry, b: Entry) -> Bool {
  if a.date.day_number() != b.date.day_number() { return a.date.day_number() < b.date.day_number() }
  (b.event is not :resident(_) or a.event is :resident(_))
    and (b.event is not :birth(_) or a.event is :resident(_) | :birth(_))
    and (a.event is not :death(_) or b.event is :death(_))
}

pub spec fn are_consistent(entries: [Entry]) -> Bool {
  opaque

  // No list in the code is longer than this.
  entries.size <= Size.max_items() and are_possible(in_order(entries), entries.size)
}

// Says whether the entries can all be true, and this is the life that they describe.
pub spec fn Life.is_described_by(self, entries: [Entry]) -> Bool {
  opaque
  if not are_consistent(entries) { return false }
  history = in_order(entries)
  starts_of(@stays) == arrivals(history)
    and ends_of(@stays) == departures(history)
    and (every stay in @stays { history.size > 0 and date_of_birth(history[0]) == stay.born })
    and @death == date_of_death(history)
    and @sex == sex_in(history)
    // On each day, the person is counted once where they lived, and nowhere else.
    and every day: Date, region: Size {
      times_counted(@stays, day, region) == Int(home_on(history, day) == region)
    }
}

// Says whether this names the first entry that can't be true, and the one before it.
spec fn Contradiction.is_the_first_in(self, entries: [Entry]) -> Bool {
  any at in 0..entries.size {
    are_possible(entries, at)
      and not is_possible(entries, at)
      and @line == entries[at].line
      and if at == 0 { @previous_line is none } else { @previous_line == entries[at - 1].line }
  }
}

spec fn Life.accepts(self, entry: Entry) -> Bool {
  latest = @stays.last() else return @death is none and can_be_first(entry)
  @death is none
    and can_happen(@home(), entry.event)
    and (entry.born is none or entry.born == latest.born)
}

spec fn Life.home(self) -> Size? {
  if @stays.last() is some(stay) and stay.ending is none { stay.region } else { none }
}

// No stay starts or ends after this day.
spec fn Life.is_known_by(self, day: Int) -> Bool {
  every stay in @stays {
    stay.start.day_number() <= day
      and (stay.ending is not some(end) or end.date.day_number() <= day)
  }
}

// Takes all of one person's entries, in any order of dates.
pub fn Life.of(entries: [Entry]) -> Life {
  claim succeeds == are_consistent(entries)
  claim if fails contradiction { contradiction.is_the_first_in(in_order(entries)) }
  claim if succeeds { result.is_described_by(entries) }
  claim if succeeds {
    every stay in result.stays {
      any entry in entries { home_after(entry.event) == stay.region }
    }
  }

  // If the sex column was read, nobody is counted without a sex.
  claim if succeeds and are_read_alike(entries, true) {
    result.stays.is_empty() or result.sex is not none
  }

  // Whatever the order of the rows, nobody who has died is counted as living.
  claim if succeeds {
    every entry in entries {
      if entry.event is :death(_) {
        every stay in result.stays {
          stay.ending is some(end) and end.date.day_number() <= entry.date.day_number()
        }
      }
    }
  }

  history = in_order(entries)
  sex = if history.first() is some(first) { first.sex.sex() } else { none }
  var life = Life { sex, other_sex_line: lowest_line_not_of(sex, entries) }
  var previous_line: Size? = none
  for at, entry in history {
    invariant are_possible(history, at)
    invariant if at == 0 { previous_line is none } else { previous_line == history[at - 1].line }
    invariant starts_of(life.stays) == arrivals(history[..at])
    invariant ends_of(life.stays) == departures(history[..at])
    invariant every stay in life.stays { date_of_birth(history[0]) == stay.born }
    invariant every stay in life.stays {
      any done in history { home_after(done.event) == stay.region }
    }

    invariant life.death == date_of_death(history[..at])
    invariant life.home() == latest_home(history[..at])
    invariant life.stays.is_empty() == (at == 0)
    invariant at == 0 or life.is_known_by(history[at - 1].date.day_number())
    invariant every day: Date, region: Size {
      times_counted(life.stays, day, region) == Int(home_on(history[..at], day) == region)
    }

    // This is why an entry is refused exactly if it can't be true after those before it.
    prove life.accepts(entry) == is_possible(history, at)
    life.apply(entry) catch conflict {
      fail Contradiction { line: entry.line, conflict, previous_line }
    }

    previous_line = entry.line
  }

  life
}

fn lowest_line_not_of(sex: Sex?, entries: [Entry]) -> Size? {
  entries
    .filter_map(entry => if entry.sex is :given(other) and sex != other {
      some(entry.line)
    } else {
      none
    })
    .min()
}

pub fn Life.died_abroad(self) -> Bool {
  @death is not none and @stays.last()?.ending?.exit == :emigration
}

fn Life.apply(edit self, entry: Entry) {
  claim succeeds == (old self).accepts(entry)
  claim if succeeds {
    starts_of(@stays) == starts_of(old @stays) + arrival((old self).home(), entry)
      and ends_of(@stays) == ends_of(old @stays) + departure((old self).home(), entry)
  }

  claim if succeeds {
    not @stays.is_empty()
      and @home() == home_after(entry.event)
      and @death == date_of_death([entry])
  }

  claim if succeeds {
    every stay in @stays {
      if (old @stays).is_empty() {
        date_of_birth(entry) == stay.born
      } else {
        (old @stays).any(had => had.born == stay.born)
      }
    }
  }

  claim if succeeds and (old self).is_known_by(entry.date.day_number()) {
    @is_known_by(entry.date.day_number())
  }

  claim if succeeds and (old self).is_known_by(entry.date.day_number()) {
    every day: Date, region: Size {
      times_counted(@stays, day, region)
        == if first_day(entry) <= day.day_number() {
          Int(home_after(entry.event) == region)
        } else {
          times_counted(old @stays, day, region)
        }
    }
  }

  if @death is not none { fail Conflict.dead }
  latest = @stays.last() else {
    @begin(first_stay(entry))
    return
  }

  if entry.born is some(born) and born != latest.born { fail Conflict.two_dates_of_birth }
  next = Stay { ..latest, start: entry.date, ending: none }
  is_abroad = latest.ending is not none

  match entry.event {
    :resident(_) | :birth(_) => fail Conflict.not_first
    :immigration(region) => {
      if not is_abroad { fail Conflict.already_resident }
      @begin(Stay { ..next, region, entrance: :immigration })
    }
    :move(region) => {
      if is_abroad { fail Conflict.abroad }
      if region == latest.region { return }  // A new address in the same region changes nothing.
      @end(entry.date, :move, none)
      @begin(Stay { ..next, region, entrance: :move })
    }
    :emigration(region) => @end(entry.date, :emigration, region)
    :death(none) if is_abroad => @death = entry.date
    :death(region) => @end(entry.date, :death, region)
  }
}

// Says whether the message is true of a person's first entry.
spec fn Conflict.is_true_of_first(self, entry: Entry) -> Bool {
  match self {
    :no_beginning => entry.event is not :resident(_) | :birth(_) | :immigration(_)
    :no_date_of_birth => date_of_birth(entry) is none
    :no_sex => entry.sex == :blank
    :not_yet_born => entry.born is some(born) and entry.date.day_number() < born.day_number()
    :born_that_day => entry.event is :resident(_) and entry.born == entry.date
    :two_dates_of_birth => entry.born is not none and entry.born != date_of_birth(entry)
    :not_first | :already_resident | :abroad | :wrong_region | :dead => false
  }
}

fn first_stay(entry: Entry) -> Stay {
  claim if fails conflict { conflict.is_true_of_first(entry) }

  (region, entrance): (Size, Entrance) = match entry.event {
    :birth(region) => (region, :birth)
    :resident(region) | :immigration(region) => (region, :immigration)
    :move(_) | :emigration(_) | :death(_) => fail Conflict.no_beginning
  }

  if entrance == :birth and entry.born is some(given) and given != entry.date {
    fail Conflict.two_dates_of_birth
  }

  born = if entrance == :birth {
    entry.date
  } else {
    entry.born else fail Conflict.no_date_of_birth
  }

  if entry.event is :resident(_) and born == entry.date { fail Conflict.born_that_day }

  // A resident is taken to have arrived the day before, in a year that's never reported.
  days_earlier = if entry.event is :resident(_) { 1 } else { 0 }
  start = entry.date.plus_days(-days_earlier) else fail Conflict.not_yet_born
  if start.day_number() < born.day_number() { fail Conflict.not_yet_born }
  if entry.sex == :blank { fail Conflict.no_sex }

  Stay { region, born, start, entrance, ending: none }
}

fn Life.begin(edit self, stay: Stay) {
  require @death is none and stay.ending is none
  require @stays.last() is not some(latest)
    or (latest.ending is some(end) and end.date.day_number() <= stay.start.day_number())

  @stays.push(stay)
}

// Ends the latest stay. `region` is where the entry says that the person lived, if it says.
fn Life.end(edit self, date: Date, exit: Exit, region: Size?) {
  require not @stays.is_empty()

  edit latest = @stays[@stays.size - 1]
  if latest.ending is not none { fail Conflict.abroad }
  if region is some(given) and given != latest.region { fail Conflict.wrong_region }

  latest.ending = Ending { date, exit }
  if exit == :death { @death = date }
}
