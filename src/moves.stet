// Counts the moves between two regions of one group. The ledger has them as a move out and a move
// in, and the tables as neither.
import ./groups { Groups }
import ./ledger { Period }
import ./lives { Life }
import ./sexes { Sex, Sexes }

pub type InnerMoves {
  counts: Map<(Int, Int, Sex?), Int> = Map(),  // The key is the region moved to, a year and a sex.
}

pub fn InnerMoves.new() -> InnerMoves { InnerMoves {} }

pub fn InnerMoves.add(edit self, life: Life, groups: Groups) {
  for i in 1..life.stays.size {
    (from, to) = (life.stays[i - 1], life.stays[i])
    if to.entrance == :move and groups.joins(from.region, to.region) {
      @counts.get_or_insert((to.region, to.start.year, life.sex), 0) += 1
    }
  }
}

fn InnerMoves.count(self, region: Int, year: Int, sex: Sex?) -> Int {
  @counts.get((region, year, sex)) else 0
}

// Returns how many were made into these regions. If they have all of a group or none of it, that's
// also how many were made out of them.
pub fn InnerMoves.total(self, regions: [Size], years: Period, sexes: Sexes) -> Int {
  var total = 0
  for region in regions {
    for year in years.first..years.last + 1 {
      total += match sexes {
        :women => @count(region, year, :woman)
        :men => @count(region, year, :man)
        :both =>
          @count(region, year, :woman) + @count(region, year, :man) + @count(region, year, none)
      }
    }
  }

  total
}
