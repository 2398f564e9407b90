// The population changes of one year.
import time { Year }
import ./stays { Stay }

// The closing population is counted by itself, and isn't worked out from the other columns.
pub type Balance {
  pub readonly opening: Int = 0,
  pub readonly births: Int = 0,
  pub readonly moves_in: Int = 0,
  pub readonly immigrations: Int = 0,
  pub readonly deaths: Int = 0,
  pub readonly moves_out: Int = 0,
  pub readonly emigrations: Int = 0,
  pub readonly closing: Int = 0,
}
  claim @opening + @births + @moves_in + @immigrations - @deaths - @moves_out - @emigrations
    == @closing

pub fn Balance.new() -> Balance { Balance {} }

// Returns what one stay adds to the year's balance for its region.
pub fn Balance.of_stay(stay: Stay, year: Year) -> Balance {
  Balance {
    opening: Int(stay.outlasts(year - 1)),
    births: Int(stay.starts_by(:birth, year)),
    moves_in: Int(stay.starts_by(:move, year)),
    immigrations: Int(stay.starts_by(:immigration, year)),
    deaths: Int(stay.ends_by(:death, year)),
    moves_out: Int(stay.ends_by(:move, year)),
    emigrations: Int(stay.ends_by(:emigration, year)),
    closing: Int(stay.outlasts(year)),
  }
}

// Takes out moves that were counted at both their ends.
pub fn Balance.without_moves(self, count: Int) -> Balance {
  Balance { ..self, moves_in: @moves_in - count, moves_out: @moves_out - count }
}

pub fn Balance.plus(self, other: Balance) -> Balance {
  Balance {
    opening: @opening + other.opening,
    births: @births + other.births,
    moves_in: @moves_in + other.moves_in,
    immigrations: @immigrations + other.immigrations,
    deaths: @deaths + other.deaths,
    moves_out: @moves_out + other.moves_out,
    emigrations: @emigrations + other.emigrations,
    closing: @closing + other.closing,
  }
}
