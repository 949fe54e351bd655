// How far back a report looks.
import json { Json }

pub table Period | label: Str     | length: Duration? {
  all_time       | "All time"     | none
  month          | "Last 30 days" | 720h
  week           | "Last 7 days"  | 168h
}

pub Period is Json

pub fn Period.includes(self, at: Moment, now: Moment) -> Bool {
  length = @length else return true
  now - at <= length
}

test "a period ends exactly that long ago" {
  (period, length) = each((Period.week, 24h * 7), (Period.month, 24h * 30))
  then = Moment.epoch()
  expect period.includes(then, then + length) and not period.includes(then, then + length + 1s)
}
