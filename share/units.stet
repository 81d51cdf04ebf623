// The two things that the desk trades against each other.

pub type Usd = Decimal(2)
pub type Hours = Decimal(2)
