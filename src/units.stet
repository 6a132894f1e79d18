// The quantities that the bench works in. All of them are exact.

pub type Thousandths = Decimal(3)
pub type Amps = Thousandths where 0 <= it <= 1000

// One unit of a Percent is one part per million.
pub type Percent = Decimal(4)
