// The dates, days and hours that totals are asked for, as a time zone's clocks show them.
import time { Date }
import zone { Zone }

const minutes_per_day = 24 * 60

pub type MinuteOfDay = Int where 0 <= it < minutes_per_day
pub data ClockTime { minutes: MinuteOfDay }

// Both ends are included.
pub data Dates { first: Date, last: Date } where first <= last

pub type Day = mon | tue | wed | thu | fri | sat | sun
pub data Days { chosen: List<Day> }

// The end isn't included. If it's before the start, the hours run over midnight.
pub data Hours { start: ClockTime, end: ClockTime } where start != end

// A service day begins when the zone's clocks show `day_start`.
pub data Calendar { zone: Zone, day_start: ClockTime }

// Days go by number, since a tap's service day can be outside the years that a Date holds.
pub data LocalTime { service_day: Int, clock: ClockTime }

pub data Period { calendar: Calendar, dates: Dates?, days: Days?, hours: Hours? }

// README.md's rule for a period, in terms of the calendar.
spec fn Period.allows(self, service_day: Date, clock: time.TimeOfDay) -> Bool {
  if @dates is some(dates)
      and not (time.epoch_day(dates.first)
        <= time.epoch_day(service_day)
        <= time.epoch_day(dates.last)) {
    return false
  }

  if @days is some(days)
      and every day in days.chosen { Int(day) + 1 != time.weekday_of(service_day) } {
    return false
  }

  hours = @hours else return true
  (has_begun, has_ended) = (has_reached(clock, hours.start), has_reached(clock, hours.end))
  if hours.start.minutes < hours.end.minutes {
    has_begun and not has_ended
  } else {
    has_begun or not has_ended
  }
}

spec fn has_reached(clock: time.TimeOfDay, mark: ClockTime) -> Bool {
  clock.ms_since_midnight() >= mark.minutes * 60_000
}

pub fn Calendar.local_time(self, moment: Moment) -> LocalTime {
  // A time that's earlier on the clock than the day's start belongs to the date before.
  spec local = moment + 1s * @zone.offset_at(moment).seconds
  spec days_back = if has_reached(time.time_of_day(local), @day_start) { 0 } else { 1 }
  claim if time.min_millis <= local.ms() <= time.max_millis {
    result.service_day == time.epoch_day(time.date(local)) - days_back
  }

  local_minutes = (moment.seconds() + @zone.offset_at(moment).seconds).floor_div(60)
  prove if time.min_millis <= local.ms() <= time.max_millis {
    time.epoch_day(time.date(local)) == local_minutes.floor_div(1440)
  }

  LocalTime {
    service_day: (local_minutes - @day_start.minutes).floor_div(minutes_per_day),
    clock: ClockTime { minutes: local_minutes.floor_mod(minutes_per_day) },
  }
}

pub fn Period.has(self, moment: Moment) -> Bool {
  spec local = moment + 1s * @calendar.zone.offset_at(moment).seconds
  spec shown = time.time_of_day(local)
  spec days_back = if has_reached(shown, @calendar.day_start) { 0 } else { 1 }
  claim every date: Date {
    if time.min_millis <= local.ms() <= time.max_millis
        and time.epoch_day(date) == time.epoch_day(time.date(local)) - days_back {
      result == @allows(date, shown)
    }
  }

  LocalTime { service_day, clock } = @calendar.local_time(moment)
  if @dates is some(dates) and not dates.has(service_day) { return false }
  if @days is some(days) and not days.has(service_day) { return false }
  if @hours is some(hours) and not hours.has(clock) { return false }

  true
}

fn Dates.has(self, day_number: Int) -> Bool {
  @first.day_number() <= day_number <= @last.day_number()
}

// Day 0, the first of 1970, was a Thursday.
fn Days.has(self, day_number: Int) -> Bool {
  claim every date: Date {
    if time.epoch_day(date) == day_number {
      result == any day in @chosen { Int(day) + 1 == time.weekday_of(date) }
    }
  }

  @chosen.any(day => Int(day) == (day_number + Int(Day.thu)).floor_mod(7))
}

fn Hours.has(self, clock: ClockTime) -> Bool {
  if @start.minutes < @end.minutes {
    @start.minutes <= clock.minutes < @end.minutes
  } else {
    clock.minutes >= @start.minutes or clock.minutes < @end.minutes
  }
}

pub ClockTime is Shown {
  fn text(self) -> Text {
    "{(@minutes / 60).zero_pad(2)}:{(@minutes % 60).zero_pad(2)}"
  }
}

pub ClockTime is FromText {
  misfit = "must be HH:MM, from 00:00 to 23:59"

  fn read(text: Str) -> ClockTime? {
    if text.size != "HH:MM".size { return none }

    clock = try time.TimeOfDay.parse(text)
    ClockTime { minutes: clock.hour * 60 + clock.minute }
  }
}

pub Dates is Shown {
  fn text(self) -> Text { "{@first}..{@last}" }
}

pub Dates is FromText {
  misfit = "must be a real date, or two with the earlier first, as in 2027-01-04..2027-01-08"

  fn read(text: Str) -> Dates? {
    (start, end) = text.cut_text("..")
    first = try Date.parse(start)
    last = try Date.parse(end else start)
    if first <= last { Dates { first, last } } else { none }
  }
}

pub Days is Shown {
  fn text(self) -> Text { @chosen.map(day => day.name).join(",") }
}

pub Days is FromText {
  misfit = "must be any of mon, tue, wed, thu, fri, sat and sun, as in sat,sun"

  fn read(text: Str) -> Days? {
    var chosen = List<Day>()
    for name in text.split(',') { chosen.push(try Day.from_name(name)) }

    Days { chosen }
  }
}

pub Hours is Shown {
  fn text(self) -> Text { "{@start}-{@end}" }
}

pub Hours is FromText {
  misfit = "must be HH:MM-HH:MM, with two different times from 00:00 to 23:59"

  fn read(text: Str) -> Hours? {
    (from, to) = text.cut('-')
    start = try ClockTime.read(from)
    end = try ClockTime.read(try to)
    if start != end { Hours { start, end } } else { none }
  }
}
