// Lengths as people write them. Everything else works in whole millimeters.
import ./footprint { Length }
import ./piece { Cone }

pub table Units | label: Str           | symbol: Str | micrometers: Int {
  centimeters   | "Centimeters and °C" | "cm"        | 10_000
  inches        | "Inches and °F"      | "in"        | 25_400
}

// Reads "12.5" or "12,5", or a fraction such as "4 1/2", to the nearest millimeter.
pub fn Units.read(self, typed: Str) -> Length? {
  amount = try read_number(typed.trim().replace(",", "."))
  Length.of(try (amount * F64(@micrometers) / 1000.0).round().to_int())
}

fn read_number(text: Str) -> F64? {
  (before, after) = text.cut('/')
  denominator = after else return text.to_float()
  (whole, numerator) = match before.cut(' ') {
    (first, some(second)) => (first, second)
    (only, none) => ("0", only)
  }

  parts = try denominator.parse_digits(10)
  F64(try whole.parse_digits(10)) + F64(try numerator.parse_digits(10)) / F64(parts)
}

// The shortest number that reads back as the same length, so an untouched field changes nothing.
pub fn Units.number(self, millimeters: Int) -> Text {
  amount = F64(millimeters) * 1000.0 / F64(@micrometers)
  for decimals in 0..2 {
    text = amount.to_fixed(decimals)
    if (@read(text) else 0) == millimeters { return text }
  }

  amount.to_fixed(2)
}

// Text that isn't a length is left as it was typed.
pub fn Units.convert(self, typed: Str, into: Units) -> Text {
  if into != self and @read(typed) is some(length) { into.number(length) } else { typed }
}

pub fn Units.length(self, millimeters: Int) -> Text { "{@number(millimeters)} {@symbol}" }

pub fn Units.volume(self, cubic_millimeters: i128) -> Text {
  match self {
    :centimeters => "{(F64(cubic_millimeters) / 1_000_000.0).to_fixed(2)} L"
    :inches => "{((cubic_millimeters + 8193) / 16_387).text().with_commas()} in³"
  }
}

pub fn Units.temperature(self, cone: Cone) -> Text {
  match self {
    :centimeters => "{cone.celsius} °C"
    :inches => "{cone.fahrenheit} °F"
  }
}
