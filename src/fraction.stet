// Exact fractions of any size.
import big { Integer }
import ./request { Percent, certain }

pub data Fraction { numerator: Integer, denominator: Integer } where denominator.sign() == 1

pub fn Fraction.of(numerator: Int, denominator: Int) -> Fraction {
  require denominator > 0

  Fraction { numerator: Integer.from_int(numerator), denominator: Integer.from_int(denominator) }
}

pub fn Fraction.of_percent(percent: Percent) -> Fraction { Fraction.of(percent.units, certain) }

// Returns -1, 0 or 1, as this fraction is less than, equal to or greater than the other.
pub fn Fraction.compare(self, other: Fraction) -> Int {
  @numerator.mul(other.denominator).compare(other.numerator.mul(@denominator))
}

// Returns 1 minus this fraction.
pub fn Fraction.complement(self) -> Fraction {
  Fraction { numerator: @denominator.sub(@numerator), denominator: @denominator }
}

pub fn Fraction.to_float(self) -> F64 {
  @numerator.divide_to_float(@denominator) else panic("a chance or a number of seeds fits a float")
}

// Rounding up means that a risk is never shown as smaller than it is.
pub fn Fraction.percent_rounded_up(self) -> Percent {
  units = @numerator.mul_int(certain).div_rounded(@denominator, :up)
    else panic("a denominator is positive")
  Percent.units(units.to_int() else panic("a chance is at most 1"))
}

expect Fraction.of(1, 3).percent_rounded_up() == 33.3334
expect Fraction.of(1, 4).percent_rounded_up() == 25
expect Fraction.of(1, 20).compare(Fraction.of_percent(5)) == 0
expect Fraction.of(1, 3).compare(Fraction.of_percent(33.3333)) == 1
expect Fraction.of(3, 4).complement().to_float() == 0.25
