// The days that a sheet of the erection order is for.
import time { Date }

// Both days are included. One that's blank sets no limit on its side.
pub data Days { first: Date? = none, last: Date? = none }

pub fn Days.is_blank(self) -> Bool { @first is none and @last is none }

pub fn Days.is_backward(self) -> Bool {
  @first is some(first) and @last is some(last) and last < first
}

pub fn Days.has(self, date: Date) -> Bool {
  claim result
    == not ((@first is some(first) and date < first) or (@last is some(last) and last < date))

  (@first else date) <= date <= (@last else date)
}
