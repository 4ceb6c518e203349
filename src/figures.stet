// The physics works in floats, and what's saved or shown is rounded to these.
pub type Tenths = Decimal(1)
pub type Hundredths = Decimal(2)
pub type Thousandths = Decimal(3)

pub fn rounded<D: Decimal>(value: F64, rounding: Round = :half_even) -> D {
  D.from_float(value, rounding) else panic("a wing within the limits gives finite figures")
}
