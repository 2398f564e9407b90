// Says what one person's entries mean, when they're in the order in which they took effect. Only
// claims use this module.
import time { Date }
import ./lives { Entry, Event }
import ./sexes { Sex }
import ./stays { Entrance, Exit, Stay }

// Returns where the event leaves the person living, or none if that's nowhere in the country.
pub spec fn home_after(event: Event) -> Size? {
  match event {
    :resident(region) | :birth(region) | :immigration(region) | :move(region) => region
    :emigration(_) | :death(_) => none
  }
}

pub spec fn latest_home(entries: [Entry]) -> Size? {
  if entries.last() is some(entry) { home_after(entry.event) } else { none }
}

// A resident is taken to have arrived the day before.
pub spec fn first_day(entry: Entry) -> Int {
  entry.date.day_number() - Int(entry.event is :resident(_))
}

// The latest entry to have taken effect says where the person lives.
pub spec fn home_on(entries: [Entry], day: Date) -> Size? {
  last = entries.last() else return none
  if first_day(last) <= day.day_number() { return home_after(last.event) }
  home_on(entries[..entries.size - 1], day)
}

pub spec fn date_of_birth(first: Entry) -> Date? {
  if first.event is :birth(_) { first.date } else { first.born }
}

pub spec fn date_of_death(entries: [Entry]) -> Date? {
  if entries.last() is some(entry) and entry.event is :death(_) { entry.date } else { none }
}

// The first entry gives the sex for life.
pub spec fn sex_in(entries: [Entry]) -> Sex? {
  if entries.first() is some(first) and first.sex is :given(sex) { sex } else { none }
}

pub spec data Arrival { region: Int, day: Int, entrance: Entrance }
pub spec data Departure { region: Int, day: Int, exit: Exit }

// `home` is where the person lived before the entry.
pub spec fn arrival(home: Size?, entry: Entry) -> [Arrival] {
  day = first_day(entry)
  match entry.event {
    :birth(region) => [Arrival { region, day, entrance: :birth }]
    :resident(region) | :immigration(region) => [Arrival { region, day, entrance: :immigration }]
    :move(region) if home != region => [Arrival { region, day, entrance: :move }]
    else => []
  }
}

pub spec fn departure(home: Size?, entry: Entry) -> [Departure] {
  region = home else return []
  day = first_day(entry)
  match entry.event {
    :move(to) if to != region => [Departure { region, day, exit: :move }]
    :emigration(_) => [Departure { region, day, exit: :emigration }]
    :death(_) => [Departure { region, day, exit: :death }]
    else => []
  }
}

pub spec fn arrivals(entries: [Entry]) -> [Arrival] {
  last = entries.last() else return []
  earlier = entries[..entries.size - 1]
  arrivals(earlier) + arrival(latest_home(earlier), last)
}

pub spec fn departures(entries: [Entry]) -> [Departure] {
  last = entries.last() else return []
  earlier = entries[..entries.size - 1]
  departures(earlier) + departure(latest_home(earlier), last)
}

pub spec fn starts_of(stays: [Stay]) -> [Arrival] {
  stays.map(stay => Arrival {
    region: stay.region,
    day: stay.start.day_number(),
    entrance: stay.entrance,
  })
}

pub spec fn end_of(stay: Stay) -> [Departure] {
  end = stay.ending else return []
  [Departure { region: stay.region, day: end.date.day_number(), exit: end.exit }]
}

pub spec fn ends_of(stays: [Stay]) -> [Departure] { stays.flat_map(stay => end_of(stay)) }

pub spec fn times_counted(stays: [Stay], day: Date, region: Size) -> Int {
  stays.count(stay => stay.region == region and stay.includes(day))
}

pub spec fn can_be_first(entry: Entry) -> Bool {
  born = date_of_birth(entry) else return false
  entry.event is :resident(_) | :birth(_) | :immigration(_)
    and born.day_number() <= first_day(entry)
    and (entry.born is none or entry.born == born)
    and entry.sex != :blank
}

// Says whether this can happen to a living person, whose home is none if they're abroad.
pub spec fn can_happen(home: Size?, event: Event) -> Bool {
  match event {
    :resident(_) | :birth(_) => false
    :immigration(_) => home is none
    :move(_) => home is not none
    :emigration(given) => home is not none and (given is none or given == home)
    :death(given) => given is none or given == home
  }
}

// Says whether the entry at `at` can be true, given those before it.
pub spec fn is_possible(entries: [Entry], at: Int) -> Bool {
  if not (0 <= at < entries.size) { return false }
  entry = entries[at]
  if at == 0 { return can_be_first(entry) }
  previous = entries[at - 1].event
  previous is not :death(_)
    and can_happen(home_after(previous), entry.event)
    and (entry.born is none or entry.born == date_of_birth(entries[0]))
}

pub spec fn are_possible(entries: [Entry], count: Int) -> Bool {
  every at in 0..count { is_possible(entries, at) }
}

// Says whether the entries only put people in the first `region_count` regions.
pub spec fn are_within(entries: [Entry], region_count: Int) -> Bool {
  every entry in entries {
    home_after(entry.event) is not some(region) or region < region_count
  }
}

// Says whether the sex column was read for every entry, or for none.
pub spec fn are_read_alike(entries: [Entry], is_by_sex: Bool) -> Bool {
  every entry in entries { (entry.sex != :unread) == is_by_sex }
}
