import time { YearMonth }

// One month, or a run of months that includes both ends.
pub data Period { first: YearMonth, last: YearMonth } where first <= last

// Counts months from the start of the calendar.
pub spec fn serial(month: YearMonth) -> Int { 12 * month.year + month.month - 1 }

pub spec fn Period.length(self) -> Int { serial(@last) - serial(@first) + 1 }

// Reads 2026-11 or 2026-01..2026-11.
pub fn Period.parse(text: Str) -> Period? {
  (start, end) = text.cut_text("..")
  first = try YearMonth.parse(start)
  last = try YearMonth.parse(end else start)
  if first <= last { Period { first, last } } else { none }
}

pub fn Period.months(self) -> List<YearMonth> {
  claim result.size == @length()
  claim every at, month in result { serial(month) == serial(@first) + at }

  @first.through(@last)
}

// Returns the period of the same length that ends just before this one, if the calendar has it.
pub fn Period.previous(self) -> Period? {
  claim (result is none) == (serial(@first) < @length())
  claim if result is some(before) {
    before.length() == @length() and serial(before.last) == serial(@first) - 1
  }

  length = @first.months_until(@last) + 1
  Period { first: try @first.plus_months(-length), last: try @first.plus_months(-1) }
}

expect Period.parse("2026-11..2027-02")?.months().size == 4
expect Period.parse(each("", "2026-13", "2026-11..", "2026-11..2026-10")) is none
expect Period.parse("2026-11")?.months() == [YearMonth { year: 2026, month: 11 }]
expect Period.parse("2027-01")?.previous() == Period.parse("2026-12")
expect Period.parse("2027-01..2027-03")?.previous() == Period.parse("2026-10..2026-12")
