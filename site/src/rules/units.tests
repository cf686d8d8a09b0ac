test "a length can have a point, a comma or a fraction" {
  expect ["12.5", " 12,5 ", "12 1/2", "25/2"].all(typed => Units.centimeters.read(typed) == 125)
  expect Units.inches.read("5/8") == 16
}

test "nonsense, nothing and more than two meters aren't lengths" {
  for typed in ["", "tall", "0", "-3", "0.04", "200.1", "1/0", "0/0", "1/2/3", "1e99", "NaN"] {
    expect Units.centimeters.read(typed) is none
  }
}

test "every length reads back as it's written" {
  for units in Units.all {
    for millimeters in 1..=2000 {
      expect units.read(units.number(millimeters)) == Length(millimeters)
    }
  }
}

test "a length has no more decimals than it needs" {
  expect [102, 114, 108].map(length => Units.inches.length(length)) == ["4 in", "4.5 in", "4.25 in"]
  expect [0, 100, 125].map(length => Units.centimeters.length(length))
    == ["0 cm", "10 cm", "12.5 cm"]
}

test "space is in liters or cubic inches" {
  expect Units.centimeters.volume(900_000) == "0.90 L"
  expect Units.inches.volume(254 * 254 * 254) == "1,000 in³"
}
