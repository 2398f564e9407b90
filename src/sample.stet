// Makes up a register. Its regions are invented, and their true death rates are known, so it also
// shows whether the tables recover them.
import random { Rng }
import time { Date }
import ./ledger { Period }
import ./sexes { Sex }
import ./stays { age_on }

// `risk` multiplies the death rate at every age. Solkusten is the oldest and healthiest region, and
// Lärdomsby is the youngest, so crude rates rank them the wrong way round.
pub table Place | title: Str    | share: F64 | mean_age: F64 | age_spread: F64 | risk: F64 {
  mill_town     | "Bruksbygden" | 0.20       | 47.0          | 26.0            | 1.30
  islet         | "Lillön"      | 0.01       | 52.0          | 26.0            | 1.00
  university    | "Lärdomsby"   | 0.19       | 27.0          | 22.0            | 1.10
  coast         | "Solkusten"   | 0.20       | 62.0          | 24.0            | 0.80
  city          | "Storstaden"  | 0.40       | 36.0          | 26.0            | 1.00
}

// These rates are all for one person in one year.
const immigration_rate = 0.008
const emigration_rate = 0.005
const return_rate = 0.05

// Men die at this many times the rate of women, who have that of a register without sexes.
const mens_risk = 1.5

pub fn death_rate(place: Place, age: Int, sex: Sex?) -> F64 {
  risk = if sex == :man { mens_risk * place.risk } else { place.risk }
  risk * if age == 0 { 0.002 } else { 0.0001 + 0.0000035 * (0.118 * F64(age)).exp() }
}

fn move_rate(age: Int) -> F64 {
  if 18 <= age < 35 { 0.06 } else { 0.01 }
}

fn birth_rate(age: Int) -> F64 {
  if 22 <= age < 42 { 0.04 } else { 0.0 }
}

// The oldest resident is born this long before the first year, which has to leave room for that.
const oldest_age = 100
pub type FirstYear = Int where oldest_age < it <= 9999

// `place` is none while the person is abroad, and `sex` is none in a register without sexes.
type Person { id: Int, born: Date, sex: Sex?, today: Date, place: Place? }

// This is the end of each of the person's rows.
table row_ending(sex: Sex?) -> Str {
  none         => "\n"
  some(:woman) => ",F\n"
  some(:man)   => ",M\n"
}

type Event = death | emigration | move | child | homecoming

// Somebody who is abroad can only come home or die.
table rate_of(event: Event, place: Place?, age: Int, sex: Sex?) -> F64 {
  :death      | some(home) | _ | _ => death_rate(home, age, sex)
  :emigration | some(_)    | _ | _ => emigration_rate
  :move       | some(_)    | _ | _ => move_rate(age)
  :child      | some(_)    | _ | _ => birth_rate(age)
  :homecoming | none       | _ | _ => return_rate
  :death      | none       | _ | _ => death_rate(:city, age, sex)
  _           | _          | _ | _ => 0.0
}

type Simulation {
  rng: Rng,
  last_day: Date,
  is_by_sex: Bool,
  people_count: Int = 0,
  waiting: List<Person> = [],  // These have entered the register, and have yet to be followed.
  rows: Text = "",
}

// Passes `emit` the file in pieces, so that a large one is never held in memory.
pub fn generate<E>(
  residents: Size,
  years: Period,
  seed: Int,
  is_by_sex: Bool,
  emit: fn([u8]) fails E,
) {
  require years.first > oldest_age

  first_day = Date { year: years.first, month: 1, day: 1 }
  last_day = Date { year: years.last, month: 12, day: 31 }
  var simulation = Simulation { rng: random.new(seed), last_day, is_by_sex }

  emit("person,date,event,region,born{if is_by_sex { ",sex" } else { "" }}\n")
  for _ in 0..residents {
    simulation.add_resident(first_day)
    for year in years.first..=years.last {
      if simulation.rng.chance(immigration_rate) { simulation.add_immigrant(year) }
    }

    while simulation.waiting.pop() is some(person) { simulation.follow(person) }
    emit(simulation.rows)
    simulation.rows.clear()
  }
}

fn Simulation.add_resident(edit self, today: Date) {
  place = @draw_place()
  @enter("resident", today, place, @draw_birth(today, place.mean_age, place.age_spread))
}

fn Simulation.add_immigrant(edit self, year: time.Year) {
  today = days_after(Date { year, month: 1, day: 1 }, @rng.below(365))
  @enter("immigration", today, @draw_place(), @draw_birth(today, 28.0, 12.0))
}

fn Simulation.enter(edit self, event: Str, today: Date, place: Place, born: Date) {
  @people_count += 1
  sex = @draw_sex()
  @rows.add("{@people_count},{today},{event},{place.title},{born}{row_ending(sex)}")
  @waiting.push(Person { id: @people_count, born, sex, today, place })
}

// Without sexes it draws nothing, since that would change what each seed makes.
fn Simulation.draw_sex(edit self) -> Sex? {
  if not @is_by_sex { return none }
  if @rng.chance(0.5) { :woman } else { :man }
}

fn Simulation.draw_place(edit self) -> Place {
  Place.all[@rng.weighted(Place.all.map(place => place.share)) else panic("shares are positive")]
}

fn Simulation.draw_birth(edit self, today: Date, mean_age: F64, age_spread: F64) -> Date {
  loop {
    age = mean_age + age_spread * @rng.normal()

    // The fourth power thins out the oldest ages, as deaths would have.
    if age > 0.0 and @rng.float() > (age / F64(oldest_age)).powi(4) {
      return days_after(today, -1 - ((age * 365.0).to_int() else panic("an age is finite")))
    }
  }
}

fn days_after(date: Date, days: Int) -> Date {
  date.plus_days(days) else panic("the years leave room for every date")
}

// Rates only change on birthdays, so each pass jumps to the next event or the next birthday.
fn Simulation.follow(edit self, newcomer: Person) {
  var person = newcomer
  var clock = F64(person.today.day_number()) + @rng.float()
  loop {
    age = age_on(person.today, person.born)
    rates = Event.all.map(event => rate_of(event, person.place, age, person.sex))
    clock -= 365.25 * (1.0 - @rng.float()).ln() / rates.sum()

    birthday = next_birthday(person.born, age)
    has_event = birthday is not some(day) or clock < F64(day.day_number())
    if birthday is some(day) and not has_event { clock = F64(day.day_number()) }
    if clock >= F64(@last_day.day_number() + 1) { return }
    person.today = Date.from_day_number(clock.floor().to_int() else panic("the clock is finite"))
    if not has_event { continue }

    event = Event.all[@rng.weighted(rates) else panic("some rate is positive")]
    @record(event, edit person)
    if event == :death { return }
  }
}

// Returns none if it's past the end of the calendar.
fn next_birthday(born: Date, age: Int) -> Date? {
  year = born.year + age + 1
  Date.of(year, born.month, born.day) else Date.of(year, 3, 1)
}

fn Simulation.record(edit self, event: Event, edit person: Person) {
  row = "{person.id},{person.today}"
  ending = row_ending(person.sex)
  match event {
    :death => if person.place is some(home) { @rows.add("{row},death,{home.title},{ending}") }
    :emigration => {
      @rows.add("{row},emigration,,{ending}")
      person.place = none
    }
    :move | :homecoming => {
      place = @draw_place()
      @rows.add(
        "{row},{if event == :move { "move" } else { "immigration" }},{place.title},{ending}"
      )
      person.place = place
    }
    :child =>
      @enter("birth", person.today, person.place else panic("a parent is resident"), person.today)
  }
}
