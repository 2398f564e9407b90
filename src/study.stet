// Settles which years and regions the user asked about, and counts the register for them.
import time { Year }
import ./ledger { Ledger, Period, Sheet }
import ./register { Regions, Register, all_regions }

// An empty list of regions means all of them.
pub data Request { from: Year? = none, to: Year? = none, regions: List<Text> = [] }

pub data BadRequest { message: Text }

// A region, or all of them together.
pub data Area { name: Text, regions: List<Size> }

pub type Study { pub readonly areas: List<Area>, ledger: Ledger }

pub fn Study.of(register: Register, request: Request) -> Study {
  areas = choose_areas(register.regions, request.regions)
  var ledger = Ledger.new(choose_period(register, request))
  register.each_life(life => for stay in life.stays { ledger.add(stay) })
  Study { areas, ledger }
}

pub fn Study.period(self) -> Period { @ledger.period }

pub fn Study.sheet(self, area: Area, years: Period) -> Sheet { @ledger.total(area.regions, years) }

fn choose_period(register: Register, request: Request) -> Period {
  years = register.entries.map(entry => entry.date.year)
  earliest = years.min() else panic("a register has an entry")
  latest = years.max() else panic("a register has an entry")

  // Before the residents were listed, the file knows only part of the population.
  opening_year = register.entries
    .filter_map(entry => if entry.event is :resident(_) { some(entry.date.year) } else { none })
    .max()

  first = request.from else opening_year else earliest
  last = request.to else latest
  if opening_year is some(year) and first < year {
    fail BadRequest { message: "--from can't be before {year}, when the residents were listed" }
  }

  if first > last {
    fail BadRequest { message: "there are no years from {first} to {last}" }
  }

  Period { first, last }
}

fn choose_areas(regions: Regions, wanted: [Text]) -> List<Area> {
  in_order = regions.sorted_by_name()
  if wanted.is_empty() {
    return in_order.map(region => area_of(regions, region))
      + [Area { name: all_regions, regions: in_order }]
  }

  wanted.map(name => {
    if name.equals_no_case_ascii(all_regions) {
      return Area { name: all_regions, regions: in_order }
    }

    region = regions.find(name)
      else fail BadRequest { message: "the file has no region called {name}" }
    area_of(regions, region)
  })
}

fn area_of(regions: Regions, region: Size) -> Area {
  Area { name: regions.names[region], regions: [region] }
}
