// Counts the moves between two regions of one group. The ledger has them as a move out and a move
// in, and the tables as neither.
import time { Year }
import ./groups { Groups }
import ./ledger { Period }
import ./lives { Life }
import ./sexes { Sexes }
import ./stays { Stay }

// Says whether `to` began in this region and year, by a move from the same group.
spec fn is_inner_move(from: Stay, to: Stay, groups: Groups, region: Int, year: Int) -> Bool {
  to.entrance == :move
    and to.region == region
    and to.start.year == year
    and groups.group_of(to.region) is not none
    and groups.group_of(to.region) == groups.group_of(from.region)
}

spec fn made_in(stays: [Stay], groups: Groups, region: Int, year: Int) -> Int {
  claim result == 0 or any stay in stays {
    stay.region == region and groups.group_of(stay.region) is not none
  }

  if stays.size < 2 { return 0 }
  last = stays.size - 1
  made_in(stays[..last], groups, region, year)
    + Int(is_inner_move(stays[last - 1], stays[last], groups, region, year))
}

spec fn made_by(lives: [Life], sexes: Sexes, groups: Groups, region: Int, year: Int) -> Int {
  lives.sum(life => if sexes.include(life.sex) {
    made_in(life.stays, groups, region, year)
  } else {
    0
  })
}

// The key is the region moved to, a year and who is counted.
type Counts = Map<(Int, Int, Sexes), Int>

pub type InnerMoves {
  pub readonly groups: Groups,
  counts: Counts = Map(),
  pub readonly lives: ProofOnly<List<Life>> = proof_only([]),  // All that have been added.
}
  claim every region: Size, year: Year, sexes: Sexes {
    count_in(@counts, region, year, sexes) == made_by(@lives, sexes, @groups, region, year)
  }

fn count_in(counts: Counts, region: Int, year: Int, sexes: Sexes) -> Int {
  counts.get((region, year, sexes)) else 0
}

pub fn InnerMoves.new(take groups: Groups) -> InnerMoves { InnerMoves { groups } }

pub fn InnerMoves.add(edit self, life: Life) {
  claim @lives == old @lives + [life] and identical(@groups, old @groups)

  @lives = proof_only(@lives + [life])
  if @groups.names.is_empty() { return }  // A run without --group shouldn't pay for the search.

  add_moves(edit @counts, life.stays, :both, @groups)
  match life.sex {
    some(:woman) => add_moves(edit @counts, life.stays, :women, @groups)
    some(:man) => add_moves(edit @counts, life.stays, :men, @groups)
    none => {}
  }
}

fn add_moves(edit counts: Counts, stays: [Stay], sexes: Sexes, groups: Groups) {
  claim gains(old counts, counts, stays, sexes, groups)

  for i, to in stays {
    invariant gains(old counts, counts, stays[..i], sexes, groups)

    if i > 0 and to.entrance == :move and groups.joins(stays[i - 1].region, to.region) {
      counts.get_or_insert((to.region, to.start.year, sexes), 0) += 1
    }
  }
}

// Says whether `after` is `before` with each of these stays' inner moves added once, under `sexes`.
spec fn gains(before: Counts, after: Counts, stays: [Stay], sexes: Sexes, groups: Groups) -> Bool {
  every region: Size, year: Year, other: Sexes {
    count_in(after, region, year, other)
      == count_in(before, region, year, other)
        + if other == sexes { made_in(stays, groups, region, year) } else { 0 }
  }
}

spec fn InnerMoves.made_over(self, region: Int, first: Int, end: Int, sexes: Sexes) -> Int {
  range_list(first, end).sum(year => made_by(@lives, sexes, @groups, region, year))
}

pub spec fn InnerMoves.made_into(self, regions: [Size], years: Period, sexes: Sexes) -> Int {
  regions.sum(region => @made_over(region, years.first, years.last + 1, sexes))
}

// Returns how many were made into these regions. If they have all of a group or none of it, that's
// also how many were made out of them.
pub fn InnerMoves.total(self, regions: [Size], years: Period, sexes: Sexes) -> Int {
  claim result == @made_into(regions, years, sexes)

  var total = 0
  for region in regions {
    spec before = total
    for year in years.first..years.last + 1 {
      invariant total == before + @made_over(region, years.first, year, sexes)

      total += count_in(@counts, region, year, sexes)
    }
  }

  total
}

// Regions that are in no group keep all their moves.
pub proof fn none_outside_groups(moves: InnerMoves, regions: [Size], years: Period, sexes: Sexes) {
  require every region in regions { moves.groups.group_of(region) is none }
  claim moves.made_into(regions, years, sexes) == 0
}

pub proof fn each_has_one_sex(moves: InnerMoves, regions: [Size], years: Period) {
  require every life in moves.lives { life.stays.is_empty() or life.sex is not none }
  claim moves.made_into(regions, years, :women) + moves.made_into(regions, years, :men)
    == moves.made_into(regions, years, :both)

  prove every region: Int, year: Int {
    made_by(moves.lives, :women, moves.groups, region, year)
        + made_by(moves.lives, :men, moves.groups, region, year)
      == made_by(moves.lives, :both, moves.groups, region, year)
  }
}
