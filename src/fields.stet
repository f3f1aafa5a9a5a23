// The fields that a stamp's numbers are made of.
import ./versions { Natural }

// Where a field gets its value. For 4.2.0-rc.3, stage is the rank of rc, and number is 3.
pub type Source = major | minor | patch | stage | number | fixed(Natural)

pub type Limit = Int where 0 <= it < Int.max_value()

// Holds a value from 0 up to and including its limit.
pub data Field { source: Source, limit: Limit }

fn Field.radix(self) -> Int { @limit + 1 }

// The largest number that these fields make side by side, or none if that doesn't fit in an Int.
pub fn largest_number(fields: [Field]) -> Int? {
  var largest = 0
  for field in fields {
    value = if field.source is :fixed(digits) { digits } else { field.limit }
    largest = try Int.of(i128(largest) * field.radix() + value)
  }

  largest
}

// What one version has to put in a target's fields.
pub data Values { major: Natural, minor: Natural, patch: Natural, stage: Natural, number: Natural }

pub fn Values.get(self, source: Source) -> Natural {
  match source {
    :major => @major
    :minor => @minor
    :patch => @patch
    :stage => @stage
    :number => @number
    :fixed(digits) => digits
  }
}

pub fn Field.fits(self, values: Values) -> Bool { values.get(@source) <= @limit }

// Joins the fields' values into one number, as if each were a digit in a base of its own.
pub fn pack(fields: [Field], values: Values) -> Int {
  proved require every field in fields { field.fits(values) }

  var packed = 0
  for field in fields { packed = packed * field.radix() + values.get(field.source) }
  packed
}

// Splits a number into its fields' values, or returns none if they can't make that number.
pub fn unpack(fields: [Field], packed: Int) -> List<Int>? {
  var values = List.filled(fields.size, 0), rest = packed
  for at, field in reverse fields {
    values[at] = rest.floor_mod(field.radix())
    rest = rest.floor_div(field.radix())
  }

  if rest == 0 { values } else { none }
}
