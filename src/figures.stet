// Names the whole numbers that the tables print, so that one claim can cover all of them. Only
// claims use this module.

// The ages from `first` up to but not including `end`, or with no upper limit if that's none.
pub spec data Ages { first: Int, end: Int? }

pub spec fn Ages.has(self, age: Int) -> Bool {
  @first <= age and (@end is not some(end) or age < end)
}

pub spec type Figure =
  | days_at(Ages)
  | deaths_at(Ages)
  | opening
  | births
  | moves_in
  | immigrations
  | deaths
  | moves_out
  | emigrations
  | closing
