// The quantities that the other modules share. They're exact, so that the books add up as printed.

// Dry mass, to the kilogram.
pub type Tonnes = Decimal(3)

// One delivery, or one day's demand. The upper limit is more than any chip yard holds.
pub type Load = Tonnes where 0 <= it <= 1_000_000, "must be from 0 to 1,000,000"

pub type Celsius = Decimal(3)
