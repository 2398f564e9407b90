// Counts every life in the register, for each sex and for both.
import ./figures { Figure, counted }
import ./groups { Groups }
import ./ledger { Ledger, Period }
import ./lives { Entry, Life, are_consistent }
import ./moves { InnerMoves }
import ./register { Register, people_in }
import ./sexes { Sex, Sexes }
import ./stays { Stay }

// The lives that have been counted so far. `both` is counted by itself, and isn't a sum of the
// others.
pub type Census {
  pub readonly women: Ledger,
  pub readonly men: Ledger,
  pub readonly both: Ledger,
  pub readonly inner_moves: InnerMoves,
  pub readonly deaths_abroad: Int = 0,
  // This has a line for each person whose entries give both sexes.
  pub readonly other_sex_lines: List<Size> = [],
  pub readonly lives: ProofOnly<List<Life>> = proof_only([]),
}
  claim @women.stays == stays_of(@lives, :woman) and @men.stays == stays_of(@lives, :man)
  claim @both.stays == @lives.flat_map(life => life.stays)
  claim @women.period == @both.period and @men.period == @both.period
  claim @inner_moves.lives == @lives

pub spec fn stays_of(lives: [Life], sex: Sex) -> [Stay] {
  lives.flat_map(life => if life.sex == sex { life.stays } else { [] })
}

pub spec fn are_lives_of(lives: [Life], people: [List<Entry>], count: Int) -> Bool {
  lives.size == count
    and count <= people.size
    and every i in 0..count { lives[i].is_described_by(people[i]) }
}

pub spec fn have_sexes(lives: [Life]) -> Bool {
  every life in lives { life.stays.is_empty() or life.sex is not none }
}

pub fn Census.of(register: Register, period: Period, take groups: Groups) -> Census {
  claim succeeds == every entries in people_in(register.entries) { are_consistent(entries) }
  claim if succeeds {
    result.both.period == period
      and are_lives_of(result.lives, people_in(register.entries), people_in(register.entries).size)
  }

  claim if succeeds {
    every stay in result.both.stays { stay.region < register.regions.names.size }
  }

  claim if succeeds and register.is_by_sex { have_sexes(result.lives) }
  claim if succeeds { identical(result.inner_moves.groups, old groups) }

  var census = Census {
    women: Ledger.new(period),
    men: Ledger.new(period),
    both: Ledger.new(period),
    inner_moves: InnerMoves.new(groups),
  }

  register.each_life(life => {
    // The census has the lives of the people so far, in order.
    invariant are_lives_of(census.lives, people_in(register.entries), census.lives.size)
    invariant every stay in census.both.stays { stay.region < register.regions.names.size }
    invariant not register.is_by_sex or have_sexes(census.lives)
    invariant identical(census.inner_moves.groups, old groups)

    prove every stay in life.stays { stay.region < register.regions.names.size }
    prove not register.is_by_sex or life.stays.is_empty() or life.sex is not none
    census.add(life)
  })

  census
}

fn Census.add(edit self, life: Life) {
  claim @lives == old @lives + [life] and @both.period == old @both.period
  claim @both.stays == old @both.stays + life.stays
  claim identical(@inner_moves.groups, old @inner_moves.groups)

  @both.add_all(life.stays)
  match life.sex {
    some(:woman) => @women.add_all(life.stays)
    some(:man) => @men.add_all(life.stays)
    none => {}
  }

  @inner_moves.add(life)

  if life.died_abroad()
      and life.death is some(date)
      and @both.period.first <= date.year <= @both.period.last {
    @deaths_abroad += 1
  }

  if life.other_sex_line is some(line) { @other_sex_lines.push(line) }

  @lives = proof_only(@lives + [life])
}

pub fn Census.ledger(self, sexes: Sexes) -> read Ledger {
  claim sexes != :women or result.stays == stays_of(@lives, :woman)
  claim sexes != :men or result.stays == stays_of(@lives, :man)
  claim sexes != :both or result.stays == @lives.flat_map(life => life.stays)

  match sexes {
    :women => @women
    :men => @men
    :both => @both
  }
}

pub proof fn sexes_add_up(lives: [Life], region: Int, year: Int, figure: Figure) {
  require have_sexes(lives)
  claim counted(stays_of(lives, :woman), region, year, figure)
      + counted(stays_of(lives, :man), region, year, figure)
    == counted(lives.flat_map(life => life.stays), region, year, figure)

  if not lives.is_empty() { sexes_add_up(lives[..lives.size - 1], region, year, figure) }
}
