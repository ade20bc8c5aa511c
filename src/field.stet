// A line that the user types in, and the ways to read it.
import unicode
import ./equipment { Name }
import ./units { KilobytesPerSecond, Megabytes, WattHours, Watts }

pub data Field { label: Text, typed: Text }

// Says why what was typed can't be used.
pub data Refusal { message: Text }

pub fn Field.needs(self, what: Str) -> Refusal { Refusal { message: "{@label} must be {what}." } }

fn Field.text(self) -> Str { unicode.trim(@typed) }

pub fn Field.name(self) -> Name {
  Name.of(@text()) else fail @needs("a line of printable text")
}

pub fn Field.whole_number(self, most: Int) -> Int {
  claim if succeeds { 1 <= result <= most }

  if @text().to_int() is some(number) and 1 <= number <= most { return number }
  fail @needs("a whole number from 1 to {most}")
}

pub fn Field.watts(self) -> Watts {
  units.read_watts(@text()) else fail @needs("from 0 to 10000, with up to 3 decimals")
}

pub fn Field.watt_hours(self) -> WattHours {
  units.read_watt_hours(@text()) else fail @needs("from 0 to 1000000, with up to 3 decimals")
}

pub fn Field.megabytes(self) -> Megabytes {
  units.read_megabytes(@text()) else fail @needs("from 0 to 100000000, with up to 6 decimals")
}

pub fn Field.data_rate(self) -> KilobytesPerSecond {
  units.read_data_rate(@text()) else fail @needs("from 0 to 1000000, with up to 3 decimals")
}
