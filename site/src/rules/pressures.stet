// A pressure or a strength is a whole number of thousandths of a MPa, or of a psi in an inch job.
import ./lengths { Unit }

pub type Pressure = Int where 1 <= it <= lengths.longest

// A safety factor is in thousandths too.
pub type Factor = Int where 1000 <= it <= 5000

// A safe pressure is rounded down to a `step`. The flow stress is `flow_margin` above the yield.
pub table Scale | symbol: Str | step: Pressure | flow_margin: Pressure {
  megapascals   | "MPa"       | 10             | 69_000
  psi           | "psi"       | 1000           | 10_000_000
}

pub table scale(unit: Unit) -> Scale {
  :millimeters => :megapascals
  :inches      => :psi
}

// The least and the greatest yield strength that the method is used for.
pub table yield_limits(unit: Unit) -> (Pressure, Pressure) {
  :millimeters => (160_000, 490_000)
  :inches      => (23_000_000, 71_000_000)
}

pub fn is_yield(strength: Pressure, unit: Unit) -> Bool {
  (least, most) = yield_limits(unit)
  least <= strength <= most
}

// Writes a setting exactly.
pub fn show(pressure: Int, unit: Unit) -> Text { "{lengths.write(pressure)} {scale(unit).symbol}" }

// Writes a safe pressure, which is a whole number of steps, with all the decimals of a step.
pub fn show_rounded(pressure: Int, unit: Unit) -> Text {
  match scale(unit) {
    :megapascals => "{pressure / 1000}.{(pressure % 1000 / 10).zero_pad(2)} MPa"
    :psi => "{pressure / 1000} psi"
  }
}

// Nobody gives psi to a thousandth, so there "1,200" can only be twelve hundred.
pub fn read(text: Str, unit: Unit) -> Pressure? {
  is_grouped = unit == :inches
    and text.trim().cut(',') is (thousands, some(rest))
    and thousands.parse_digits(10) is some(1..=999)
    and rest.size == 3
    and rest.parse_digits(10) is not none
  Pressure.of(try lengths.read(if is_grouped { text.replace(",", "") } else { text }))
}

expect [0, 9050, 10_600].map(it => show_rounded(it, :millimeters))
  == ["0.00 MPa", "9.05 MPa", "10.60 MPa"]

expect read(each("1,200", " 1200 "), :inches) == 1_200_000
expect read("10,5", each(Unit.inches, Unit.millimeters)) == 10_500
expect read(each("0,375", "1.2,000", "1,2,0", "0", "-1"), :inches) is none
expect read("1,200", :millimeters) is none
