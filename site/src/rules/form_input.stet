// What the piece's form and the kiln's share: reading a typed number, and saying what's wrong.
import ./footprint { Length, longest }
import ./units { Units }

// What's wrong with a form, in a sentence for the person who filled it in.
pub data Mistake { message: Text }

pub fn read_length(
  typed: Str,
  what: Str,
  units: Units,
  least: Length = 1,
  most: Length = longest,
) -> Length {
  if units.read(typed) is some(length) and least <= length <= most { return length }
  fail Mistake {
    message: "The {what} has to be from {units.number(least)} to {units.length(most)}.",
  }
}

pub fn read_count(typed: Str, what: Str, least: Int, most: Int) -> Int {
  if typed.trim().to_int() is some(count) and least <= count <= most { return count }
  fail Mistake { message: "The {what} has to be a whole number from {least} to {most}." }
}
