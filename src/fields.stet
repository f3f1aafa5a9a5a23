// The fields that a stamp's numbers are made of.
import ./versions { Natural }

// Where a field gets its value. For 4.2.0-rc.3, stage is the rank of rc, and number is 3.
pub type Source = major | minor | patch | stage | number | fixed(Natural)

pub type Limit = Int where 0 <= it < Int.max_value()

// Holds a value from 0 up to and including its limit.
pub data Field { source: Source, limit: Limit }

fn Field.radix(self) -> Int { @limit + 1 }

// The largest number that these fields make side by side.
pub spec fn ceiling_of(fields: [Field]) -> Int {
  claim result >= 0

  last = fields.last() else return 0
  digit = if last.source is :fixed(digits) { digits } else { last.limit }
  ceiling_of(fields[..fields.size - 1]) * (last.limit + 1) + digit
}

// Returns none if the number doesn't fit in an Int.
pub fn largest_number(fields: [Field]) -> Int? {
  claim if result is some(found) {
    found == ceiling_of(fields)
  } else {
    ceiling_of(fields) > Int.max_value()
  }

  var largest = 0
  for field in fields {
    value = if field.source is :fixed(digits) { digits } else { field.limit }
    largest = try Int.of(i128(largest) * field.radix() + value)
  }

  largest
}

// What one version has to put in a target's fields.
pub data Values { major: Natural, minor: Natural, patch: Natural, stage: Natural, number: Natural }

pub fn Values.get(self, source: Source) -> Natural {
  // The claims on stamps read their fields by this too. Those on values_of cover the other sources.
  claim if source is :fixed(digits) { result == digits }

  match source {
    :major => @major
    :minor => @minor
    :patch => @patch
    :stage => @stage
    :number => @number
    :fixed(digits) => digits
  }
}

pub fn Field.fits(self, values: Values) -> Bool { values.get(@source) <= @limit }

pub spec fn all_fit(fields: [Field], values: Values) -> Bool {
  every field in fields { values.get(field.source) <= field.limit }
}

// The number that the fields' values make, if each is a digit in a base of its own.
pub spec fn number_of(fields: [Field], values: Values) -> Int {
  claim result >= 0
  claim if all_fit(fields, values) { result <= ceiling_of(fields) }

  last = fields.last() else return 0
  number_of(fields[..fields.size - 1], values) * (last.limit + 1) + values.get(last.source)
}

pub fn pack(fields: [Field], values: Values) -> Int {
  proved require all_fit(fields, values), ceiling_of(fields) <= Int.max_value()
  claim never panics
  claim result == number_of(fields, values)

  var packed = 0
  for at, field in fields {
    invariant packed == number_of(fields[..at], values)

    proof fewer_fields_make_less(fields, at + 1)
    packed = packed * field.radix() + values.get(field.source)
  }

  packed
}

proof fn fewer_fields_make_less(fields: [Field], count: Int) {
  require 0 <= count <= fields.size

  claim ceiling_of(fields[..count]) <= ceiling_of(fields)
}

// Splits a number into its fields' values, or returns none if they can't make that number.
pub fn unpack(fields: [Field], packed: Int) -> List<Int>? {
  // Each value that was packed comes back whole, so none was cut short or carried into another.
  claim every original: Values {
    if all_fit(fields, original) and packed == number_of(fields, original) {
      result is some(found)
        and found.size == fields.size
        and every i in 0..fields.size { found[i] == original.get(fields[i].source) }
    }
  }

  // What comes back fits, and packs to the same number.
  claim if result is some(found) {
    found.size == fields.size and every i in 0..fields.size { 0 <= found[i] <= fields[i].limit }
  }

  claim every original: Values {
    if result is some(found)
        and every i in 0..fields.size { found[i] == original.get(fields[i].source) } {
      packed == number_of(fields, original)
    }
  }

  var values = List.filled(fields.size, 0), rest = packed
  for at, field in reverse fields {
    invariant every original: Values {
      if all_fit(fields, original) and packed == number_of(fields, original) {
        rest == number_of(fields[..at], original)
          and every i in at..fields.size { values[i] == original.get(fields[i].source) }
      }
    }

    invariant every original: Values {
      if rest == number_of(fields[..at], original)
          and every i in at..fields.size { values[i] == original.get(fields[i].source) } {
        packed == number_of(fields, original)
      }
    }

    values[at] = rest.floor_mod(field.radix())
    rest = rest.floor_div(field.radix())
  }

  if rest == 0 { values } else { none }
}

// The first field whose values differ decides the order of two numbers.
pub proof fn first_difference_decides(fields: [Field], low: Values, high: Values, at: Int) {
  require 0 <= at < fields.size, all_fit(fields, low)
  require every i in 0..at { low.get(fields[i].source) == high.get(fields[i].source) }
  require low.get(fields[at].source) < high.get(fields[at].source)

  claim number_of(fields, low) < number_of(fields, high)

  if at < fields.size - 1 {
    first_difference_decides(fields[..fields.size - 1], low, high, at)
  }
}

pub proof fn same_values_tie(fields: [Field], a: Values, b: Values) {
  require every field in fields { a.get(field.source) == b.get(field.source) }

  claim number_of(fields, a) == number_of(fields, b)
}
