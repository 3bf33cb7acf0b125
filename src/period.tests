import ./town { calendar_in }

// A part that's left blank isn't given.
fn period_in(
  name: Str,
  dates: Str = "",
  days: Str = "",
  hours: Str = "",
  day_start: Str = "04:00",
) -> Period {
  Period {
    calendar: calendar_in(name, day_start),
    dates: Dates.read(dates),
    days: Days.read(days),
    hours: Hours.read(hours),
  }
}

fn moment(stamp: Str) -> Moment { time.parse(stamp) else panic("not a time: {stamp}") }

// Whether the period begins exactly at `start`, and stops exactly at `end`.
fn Period.spans(self, start: Str, end: Str) -> Bool {
  not @has(moment(start) - 1us)
    and @has(moment(start))
    and @has(moment(end) - 1us)
    and not @has(moment(end))
}

test "dates include both ends, and begin with the service day" {
  week = period_in("America/Toronto", dates: "2027-01-04..2027-01-08")
  expect week.spans("2027-01-04T04:00:00-05:00", "2027-01-09T04:00:00-05:00")
  day = period_in("Asia/Kathmandu", dates: "2028-02-29", day_start: "00:00")
  expect day.spans("2028-02-29T00:00:00+05:45", "2028-03-01T00:00:00+05:45")
}

test "days can be in any order, and in any century" {
  weekend = period_in("America/Toronto", days: each("sat,sun", "sun,sat,sun"))
  expect weekend.spans("2027-01-09T04:00:00-05:00", "2027-01-11T04:00:00-05:00")
  expect weekend.spans("1969-12-27T04:00:00-05:00", "1969-12-29T04:00:00-05:00")
  expect weekend.spans("2427-07-03T04:00:00-04:00", "2427-07-05T04:00:00-04:00")
}

test "hours include their start and not their end, and can run over midnight" {
  peak = period_in("America/Toronto", hours: "07:00-09:00")
  expect peak.spans("2027-01-04T12:00:00Z", "2027-01-04T14:00:00Z")
  expect peak.spans("2027-07-05T11:00:00Z", "2027-07-05T13:00:00Z")
  night = period_in("UTC", hours: "22:00-02:00")
  expect night.spans("2027-01-04T22:00:00Z", "2027-01-05T02:00:00Z")
  evening = period_in("UTC", hours: "22:00-00:00")
  expect evening.spans("2027-01-04T22:00:00Z", "2027-01-05T00:00:00Z")
}

test "a service day is shorter or longer when the clocks change" {
  saturday = period_in("America/Toronto", days: "sat")
  expect saturday.spans("2027-03-13T04:00:00-05:00", "2027-03-14T04:00:00-04:00")
  expect saturday.spans("2027-11-06T04:00:00-04:00", "2027-11-07T04:00:00-05:00")
  skipped_start = period_in("America/Toronto", days: "sun", day_start: "02:30")
  expect skipped_start.spans("2027-03-14T03:00:00-04:00", "2027-03-15T02:30:00-04:00")
}

test "a service day resumes if the clocks go back over the next one's start" {
  calendar = calendar_in("America/Toronto", "01:30")
  days = ["01:29:59-04:00", "01:30:00-04:00", "01:00:00-05:00", "01:30:00-05:00"].map(
    clock => calendar.local_time(moment("2027-11-07T{clock}")).service_day
  )
  expect days.map(day => day - days[0]) == [0, 1, 0, 1]
}

test "hours that the clocks repeat count twice, and those that they skip are empty" {
  repeated = period_in("America/Toronto", hours: "01:15-01:45")
  expect repeated.spans("2027-11-07T01:15:00-04:00", "2027-11-07T01:45:00-04:00")
  expect repeated.spans("2027-11-07T01:15:00-05:00", "2027-11-07T01:45:00-05:00")
  skipped = period_in("America/Toronto", hours: "02:00-03:00")
  for minute in 0..24 * 60 {
    expect not skipped.has(moment("2027-03-14T00:00:00Z") + 1m * minute)
  }
}

test "a service day beyond the calendar isn't taken for its first or last date" {
  (first, last) = (moment("0000-01-01T00:00:00Z"), moment("9999-12-31T23:59:59Z"))
  expect not period_in("UTC", dates: "0000-01-01..9999-12-31").has(first)
  expect period_in("UTC", days: "fri").has(first)
  expect not period_in("Asia/Tokyo", dates: "0000-01-01..9999-12-31").has(last)
  expect period_in("Asia/Tokyo", days: "sat", hours: "08:59-09:00").has(last)
}

test "a clock time is HH:MM, from 00:00 to 23:59" {
  for minutes in 0..24 * 60 {
    clock = ClockTime { minutes }
    expect ClockTime.read("{clock}") == clock
  }

  for text in ["", "7:00", "24:00", "07:60", "07:00:00", "0700", "+7:00", " 7:00", "07.00"] {
    expect ClockTime.read(text) is none
  }
}

test "dates, days and hours that make no sense aren't read" {
  for text in ["", "2027-02-29", "2027-1-4", "2027-01-04..", "2027-01-05..2027-01-04"] {
    expect Dates.read(text) is none
  }

  for text in ["", "monday", "Mon", "mon,", "mon-fri"] { expect Days.read(text) is none }
  for text in ["", "07:00", "07:00-", "07:00-07:00", "22:00-24:00", "07:00-08:00-09:00"] {
    expect Hours.read(text) is none
  }
}
