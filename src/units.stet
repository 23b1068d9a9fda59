// The quantities that the other modules share. They're exact, so that the books add up as printed.

// Dry mass, to the kilogram.
pub type Tonnes = Decimal(3)

// One delivery, or one day's demand. The upper limit is more than any chip yard holds.
pub type Load = Tonnes where 0 <= it <= 1_000_000, "must be from 0 to 1,000,000"

pub type Celsius = Decimal(3)

// A temperature that the user enters. The range is wide, and is only there to catch slips.
pub type Reading = Celsius where -100 <= it <= 300, "must be from -100 to 300"

// Degrees as they're printed.
pub type Tenths = Decimal(1)
pub type Warning = Tenths where -100 <= it <= 300, "must be from -100 to 300"

pub fn in_full(warning: Warning) -> Celsius { Celsius.units(warning.units * 100) }

// Rounding up means that a pile is printed as over the warning exactly when it is.
pub fn round_up(degrees: Celsius) -> Tenths {
  claim every warning: Warning { (result > warning) == (degrees > in_full(warning)) }

  Tenths.units(degrees.units.ceil_div(100))
}

expect [round_up(55), round_up(55.001), round_up(-0.199)] == [55, 55.1, -0.1]

// Seven places make one unit a billionth of the whole.
pub type AnyPercent = Decimal(7)
pub type Percent = AnyPercent where 0 <= it <= 100, "must be from 0 to 100"

// The ground that a pile covers.
pub type SquareMeters = Decimal(2)
pub type Area = SquareMeters where it > 0, "must be above 0"
