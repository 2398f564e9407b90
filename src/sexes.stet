// A person's sex, as the register gives it.
pub type Sex = woman | man

// What an entry says about the person's sex. The column is only read with --by-sex.
pub type SexCell = unread | blank | given(Sex)

pub fn SexCell.sex(self) -> Sex? {
  if self is :given(sex) { sex } else { none }
}

// Whom a row of a table counts. The Sex column has these names, in this order.
pub type Sexes = women | men | both

pub spec fn Sexes.include(self, sex: Sex?) -> Bool {
  match self {
    :women => sex == :woman
    :men => sex == :man
    :both => true
  }
}
