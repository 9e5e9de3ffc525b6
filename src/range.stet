// A number of people that may not be known exactly.
pub data Range { low: Int, high: Int }

pub fn Range.exactly(count: Int) -> Range { Range { low: count, high: count } }

// Reads "3", "2-4" or "2 to 4".
pub fn Range.parse(text: Str) -> Range? {
  claim if result is some(range) { 0 <= range.low <= range.high }

  dashed = text.replace("to", "-")
  (first, second) = dashed.cut('-')
  low = try read_count(first)
  high = try read_count(second else first)
  if low <= high { Range { low, high } } else { none }
}

// Keeping a count within 32 bits means that adding counts up can't overflow.
pub fn read_count(text: Str) -> Int? { Int(try u32.of(try text.trim().parse_digits(10))) }

pub fn Range.plus(self, other: Range) -> Range {
  Range { low: @low + other.low, high: @high + other.high }
}

// The range of whichever of two numbers is larger.
pub fn Range.larger(self, other: Range) -> Range {
  Range { low: max(@low, other.low), high: max(@high, other.high) }
}

// The range of a number that's in one of these.
pub fn Range.covering(ranges: [Range]) -> Range {
  var all = ranges[0]
  for range in ranges {
    all = Range { low: min(all.low, range.low), high: max(all.high, range.high) }
  }

  all
}

pub fn Range.describe(self) -> Text {
  if @low == @high { "{@low}" } else { "{@low} to {@high}" }
}

expect Range.parse("3") == Range.exactly(3) and Range.parse("2 - 4") == Range { low: 2, high: 4 }
expect Range.parse(each("", "-1", "4-2", "1-", "a", "1-2-3", "99999999999")) is none
