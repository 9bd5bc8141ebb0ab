// Amounts of helium and of money. They're exact, to two places.

pub type Volume = Decimal(2)

// A total, in litres of liquid.
pub type Litres = Volume where it >= 0

// What one flask, order or record can have. The limit is far above any real flask's size.
pub type Level = Volume where 0 <= it <= 100_000
pub type Amount = Volume where 0 < it <= 100_000

pub type Money = Decimal(2)

// For one litre.
pub type Price = Money where 0 <= it <= 10_000
