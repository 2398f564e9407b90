// Puts the chosen years and areas together with the census, and gives the tables their counts.
import ./areas { Area, choose_areas, is_one_place }
import ./bands { age_group_count, ages_in, by_age_group }
import ./census { Census, are_lives_of, have_sexes, sexes_add_up }
import ./coverage { find_doubt, first_death_jump, seems_complete }
import ./figures {
  Figure, counted, counted_anywhere, counted_in, counted_over, regions_add_up_over,
}
import ./groups { Groups }
import ./ledger { Period, Sheet, Tally }
import ./lives { Entry }
import ./moves { each_has_one_sex, none_outside_groups }
import ./register { Register, all_regions, people_in }
import ./request { BadRequest, Request }
import ./sexes { Sexes }
import ./warnings {
  about_ages, about_both_ends, about_death_jump, about_deaths_abroad, about_other_sex,
}
import ./years { FileYears, check_one_opening, choose_period, fits }

pub type Study {
  pub readonly is_by_sex: Bool,
  pub readonly areas: List<Area>,
  pub readonly everywhere: Area,
  pub readonly warnings: List<Text>,
  census: Census,
  doubt: Text?,  // Why the file may not cover the years in full, unless the user vouches for them.
  entries: ProofOnly<List<Entry>>,
  is_vouched_for: ProofOnly<Bool>,  // The user gave --to.
}
  // Every person's life is counted once, and nothing else is.
  claim are_lives_of(@census.lives, people_in(@entries), people_in(@entries).size)

  // "All regions" has each stay's region exactly once.
  claim every stay in @census.both.stays { @everywhere.regions.count_of(stay.region) == 1 }
  claim @everywhere.sexes == :both

  // No row splits a group, or counts a region twice.
  claim every area in @areas {
    area.regions == @everywhere.regions
      or is_one_place(area.name, area.regions, @census.inner_moves.groups)
  }

  // With --by-sex everybody has a sex, and without it every row counts everybody.
  claim if @is_by_sex {
    have_sexes(@census.lives)
  } else {
    every area in @areas { area.sexes == :both }
  }
  claim (@doubt is none) == @is_covered()

pub spec fn Study.is_covered(self) -> Bool {
  @is_vouched_for or seems_complete(@entries, @census.both.stays, @period())
}

// The order of these steps settles which refusal the user sees, if several apply.
pub fn Study.of(register: Register, request: Request) -> Study {
  claim if succeeds {
    result.entries == register.entries and result.is_vouched_for == (request.to is not none)
  }

  claim if succeeds { result.is_by_sex == register.is_by_sex }
  claim if succeeds { fits(result.period(), register.entries, request) }
  claim if succeeds {
    result.census.inner_moves.groups.are(request.groups, register.regions)
  }

  // Unless the user says where to start, no year is left out once any resident has been listed.
  claim if succeeds and request.from is none {
    every entry in register.entries {
      entry.event is not :resident(_) or entry.date.year == result.period().first
    }
  }

  everywhere = Area { name: all_regions, regions: register.regions.sorted_by_name() }
  groups = Groups.of(request.groups, register.regions)
  chosen = choose_areas(register.regions, groups, everywhere, request.regions)
  areas = if register.is_by_sex {
    chosen.flat_map(area => Sexes.all.map(sexes => area.with_sexes(sexes)))
  } else {
    chosen
  }

  file_years = FileYears.of(register.entries)
  period = choose_period(file_years, request)

  census = Census.of(register, period, groups)
  if request.from is none { check_one_opening(file_years) }

  death_jump = first_death_jump(census.both, everywhere.regions)
  warnings = about_both_ends(register.entries, period)
    + about_ages(census.both.total(everywhere.regions, period))
    + about_deaths_abroad(census.deaths_abroad)
    + about_other_sex(census.other_sex_lines)
    + about_death_jump(death_jump)
  Study {
    is_by_sex: register.is_by_sex,
    areas,
    everywhere,
    warnings,
    census,
    doubt: if request.to is none { find_doubt(register.entries, period, death_jump) } else { none },
    entries: proof_only(register.entries),
    is_vouched_for: proof_only(request.to is not none),
  }
}

pub fn Study.period(self) -> Period { @census.both.period }

// Returns what the stays of all the register's people of the area's sexes come to, without the
// moves that never leave a group.
pub spec fn Study.figure(self, area: Area, years: Period, figure: Figure) -> Int {
  opaque
  counted_in(@census.ledger(area.sexes).stays, area.regions, years, figure)
    - @left_out(area, years, figure)
}

spec fn Study.left_out(self, area: Area, years: Period, figure: Figure) -> Int {
  if figure is not :moves_in | :moves_out { return 0 }
  @census.inner_moves.made_into(area.regions, years, area.sexes)
}

// Grouping changes nothing but the moves, and not even those of a region outside the groups.
pub proof fn groups_only_hide_their_own_moves(
  study: Study,
  area: Area,
  years: Period,
  figure: Figure,
) {
  require figure is not :moves_in | :moves_out
    or every region in area.regions { study.census.inner_moves.groups.group_of(region) is none }
  claim study.figure(area, years, figure) == area.regions.sum(
    region => counted_over(
      study.census.ledger(area.sexes).stays,
      region,
      years.first,
      years.last + 1,
      figure,
    )
  )

  if figure is :moves_in | :moves_out {
    none_outside_groups(study.census.inner_moves, area.regions, years, area.sexes)
  }
}

pub spec fn Study.balances(self, area: Area, years: Period) -> Bool {
  gained = @figure(area, years, :births)
    + @figure(area, years, :moves_in)
    + @figure(area, years, :immigrations)
  lost = @figure(area, years, :deaths)
    + @figure(area, years, :moves_out)
    + @figure(area, years, :emigrations)
  @figure(area, years, :opening) + gained - lost == @figure(area, years, :closing)
}

pub fn Study.sheet(self, area: Area, years: Period) -> Sheet {
  proved require @period().covers(years)
  claim every figure: Figure { result.figure(figure) == @figure(area, years, figure) }
  claim @balances(area, years)

  var sheet = @census.ledger(area.sexes).total(area.regions, years)
  inner_moves = @census.inner_moves.total(area.regions, years, area.sexes)
  sheet.balance = sheet.balance.without_moves(inner_moves)
  sheet
}

pub spec fn Study.has_age_groups(self, area: Area, years: Period, tallies: [Tally]) -> Bool {
  tallies.size == age_group_count and every age_group, tally in tallies {
    tally.days == @figure(area, years, :days_at(ages_in(age_group)))
      and tally.deaths == @figure(area, years, :deaths_at(ages_in(age_group)))
  }
}

// Every life expectancy and adjusted rate is worked out from these, so they're refused if the file
// may not cover a year in full. Its residents would be counted, and some of its deaths wouldn't.
pub fn Study.age_groups(self, area: Area, years: Period) -> List<Tally> {
  proved require @period().covers(years)
  claim succeeds == @is_covered()
  claim if succeeds { @has_age_groups(area, years, result) }

  if @doubt is some(doubt) {
    fail BadRequest {
      message: "{doubt}. Give --from and --to, with the first and last years that it covers in full",
    }
  }

  by_age_group(@sheet(area, years))
}

pub proof fn a_year_opens_as_the_last_closed(study: Study, area: Area, year: Period, next: Period) {
  require year.first == year.last and next.first == year.last + 1 and next.last == next.first
  claim study.figure(area, next, :opening) == study.figure(area, year, :closing)

  stays = study.census.ledger(area.sexes).stays
  prove every region: Size {
    counted(stays, region, next.first, :opening) == counted(stays, region, year.first, :closing)
  }
}

// Every day, death and population change counts under exactly one sex.
pub proof fn women_and_men_make_both(study: Study, area: Area, years: Period, figure: Figure) {
  require study.is_by_sex
  claim study.figure(area.with_sexes(:women), years, figure)
      + study.figure(area.with_sexes(:men), years, figure)
    == study.figure(area.with_sexes(:both), years, figure)

  prove every region: Int, year: Int {
    counted(study.census.women.stays, region, year, figure)
        + counted(study.census.men.stays, region, year, figure)
      == counted(study.census.both.stays, region, year, figure)
  } by {
    sexes_add_up(study.census.lives, region, year, figure)
  }

  each_has_one_sex(study.census.inner_moves, area.regions, years)
}

// "All regions" counts every stay once, whichever region it's in, apart from the moves within a
// group.
pub proof fn everywhere_misses_no_stay(study: Study, years: Period, figure: Figure) {
  claim study.figure(study.everywhere, years, figure)
      + study.left_out(study.everywhere, years, figure)
    == range_list(years.first, years.last + 1)
      .sum(year => counted_anywhere(study.census.both.stays, year, figure))

  regions_add_up_over(study.census.both.stays, study.everywhere.regions, years, figure)
}
