// Reads what's typed into the settings.
import ./job { Threshold }
import ./lengths { Length, PositiveLength, Unit }
import ./pressures { Factor, Pressure }

// The planner tries every length at every landing, so this keeps it quick.
pub const max_stock = 20

pub const precision = "with up to three digits after a decimal point"

pub fn length(text: Str) -> Length? { Length.of(try lengths.read(text)) }
pub fn positive_length(text: Str) -> PositiveLength? { PositiveLength.of(try lengths.read(text)) }
pub fn threshold(text: Str) -> Threshold? { Threshold.of(try text.trim().to_int()) }
pub fn factor(text: Str) -> Factor? { Factor.of(try lengths.read(text)) }

// A pressure or a strength, which may be left blank.
pub data Clearable { amount: Pressure? }

pub fn pressure(text: Str, unit: Unit) -> Clearable? {
  if text.is_blank() { return Clearable { amount: none } }
  Clearable { amount: try pressures.read(text, unit) }
}

pub fn yield_strength(text: Str, unit: Unit) -> Clearable? {
  entry = try pressure(text, unit)
  if entry.amount is some(strength) and not pressures.is_yield(strength, unit) { return none }
  entry
}

// "12,18" could be one length or two, so a comma has to have a space after it.
pub fn stock(text: Str) -> List<PositiveLength>? {
  var found = Set<PositiveLength>()
  for word in "{text} ".replace(", ", " ").replace(";", " ").words() {
    if word.has(',') { return none }
    found.add(try positive_length(word))
  }

  if 1 <= found.size <= max_stock { found.keys().sorted() } else { none }
}

pub data Correction { reading: Length? }

pub fn correction(text: Str) -> Correction? {
  if text.trim() is "" | "-" { return Correction { reading: none } }
  Correction { reading: try lengths.read_rounding_down(text) }
}

expect stock("18, 12.5; 18 6,") == some([6000, 12_500, 18_000])
expect stock(each("", "12,18", "12 0", "12 long")) is none
