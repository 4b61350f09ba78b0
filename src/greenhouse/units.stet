// The quantities that the library works in. They're exact decimals, so a reading that sits on a
// limit is never pushed across it by rounding.
//
// The ranges are wider than any greenhouse. They catch a logger's -999 for "no reading", and light
// that was measured in lux.

pub type Celsius = Decimal(2)
pub type Temperature = Celsius where -100 <= it <= 100

// Accumulated warmth. The third place holds the mean of two temperatures exactly.
pub type DegreeDays = Decimal(3)

// Moles of photosynthetic light on a square metre. A day's total is its "daily light integral".
pub type Moles = Decimal(2)
pub type DailyLight = Moles where 0 <= it <= 500

pub type Hours = Decimal(2)
pub type DayLength = Hours where 0 <= it <= 24
