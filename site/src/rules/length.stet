// Lengths are whole micrometers, so a height that's typed in either unit is kept exactly.
import json { Json }

// From a tiny newborn to the tallest teenager. This catches a slipped decimal point.
pub type Height = Int where 250_000 <= it <= 2_300_000

// A number of centimeters or inches, as a person types it.
pub type Amount = Decimal(2)

pub table Unit | symbol: Str | label: Str    | hundredth: Int | limits: Str {
  centimeters  | "cm"        | "Centimeters" | 100            | "25 to 230 cm"
  inches       | "in"        | "Inches"      | 254            | "10 to 90 inches"
}

pub Unit is Json

const fractions = [(" 1/4", ".25"), (" 1/2", ".5"), (" 3/4", ".75")]

// Reads "104.5", "104,5", "104 1/2" or "104.5 cm". Anything finer than a hundredth is refused,
// since it would have to be rounded.
pub fn Unit.read(self, typed: Str) -> Amount? {
  number = (typed.trim().strip_suffix(@symbol) else typed).trim()
  for (fraction, decimals) in fractions {
    if number.strip_suffix(fraction) is some(whole) { return Amount.read("{whole}{decimals}") }
  }

  Amount.read(number.replace(",", "."))
}

pub fn Unit.height(self, amount: Amount) -> Height? {
  // A height reads back just as it was typed.
  claim if result is some(height) { @amount(height) == amount }
  claim (result is not none) == (250_000 <= amount.units * @hundredth <= 2_300_000)

  Height.of(try amount.units.checked_mul(@hundredth))
}

pub fn Unit.amount(self, height: Height) -> Amount {
  // It's rounded to the nearest hundredth.
  claim 2 * (result.units * @hundredth - height).abs() <= @hundredth

  Amount.units((height + @hundredth / 2) / @hundredth)
}

// Such as "112.25 cm", with no zeros at the end.
pub fn Unit.exact(self, height: Height) -> Text { "{@exact_number(height)} {@symbol}" }

pub fn Unit.exact_range(self, low: Height, high: Height) -> Text {
  "{@exact_number(low)}–{@exact(high)}"
}

pub fn Unit.exact_number(self, height: Height) -> Text {
  hundredths = @amount(height).units
  if hundredths % 100 == 0 { return "{hundredths / 100}" }
  if hundredths % 10 == 0 { tenths_text(hundredths / 10) } else { "{@amount(height)}" }
}

// Such as "≈ 112.3 cm".
pub fn Unit.roughly(self, length: Int) -> Text { "≈ {@rough_number(length)} {@symbol}" }

pub fn Unit.rough_number(self, length: Int) -> Text {
  tenths_text((length + @tenth() / 2) / @tenth())
}

pub fn Unit.rough_range(self, low: Int, high: Int) -> Text {
  claim result.starts_with("≈ ")

  (from, to) = @tenths_around(low, high)
  "≈ {tenths_text(from)}–{tenths_text(to)} {@symbol}"
}

// The ends are rounded outward, so a coat that covers the range as it's shown really does fit.
fn Unit.tenths_around(self, low: Int, high: Int) -> (Int, Int) {
  require 0 <= low <= high
  claim result.0 * @tenth() <= low < (result.0 + 1) * @tenth()
  claim (result.1 - 1) * @tenth() < high <= result.1 * @tenth()

  (low / @tenth(), high.ceil_div(@tenth()))
}

// Returns the whole centimeters or inches that a coat should fit, to cover these heights and about
// a year's growth beyond them.
pub fn Unit.with_room_to_grow(self, low: Int, high: Int) -> (Int, Int) {
  require 0 <= low <= high
  claim result.0 * @whole() <= low and high < result.1 * @whole()

  ((low - 20_000) / @whole(), (high + 80_000).ceil_div(@whole()))
}

// The length of one centimeter or inch.
pub fn Unit.whole(self) -> Int { @hundredth * 100 }

fn Unit.tenth(self) -> Int { @hundredth * 10 }

fn tenths_text(tenths: Int) -> Text { "{tenths / 10}.{tenths % 10}" }

expect Unit.centimeters.read(each("104.5", " 104,50 ", "104 1/2", "104.5 cm")) == 104.5
expect Unit.centimeters.read(each("", "tall", "104.125", "41 in", "4.5 1/2", "41 1/8")) is none
expect Unit.centimeters.height(112.5) == 1_125_000
expect Unit.inches.height(44.25) == 1_123_950
expect Unit.centimeters.height(11.25) is none
expect Unit.centimeters.exact(1_120_000) == "112 cm"
expect Unit.centimeters.exact(1_120_500) == "112.05 cm"
expect Unit.inches.exact(1_123_950) == "44.25 in"
expect Unit.centimeters.exact_range(985_000, 1_100_000) == "98.5–110 cm"
expect Unit.inches.with_room_to_grow(1_016_000, 1_030_000) == (39, 44)
expect Unit.centimeters.roughly(1_119_600) == "≈ 112.0 cm"
expect Unit.centimeters.rough_range(1_109_900, 1_120_100) == "≈ 110.9–112.1 cm"
