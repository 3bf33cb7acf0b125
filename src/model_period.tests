// Random periods, with a slow model of which taps they have. It works on the options' text, and on
// dates and times as the zone prints them.
import random { Rng }
import time
import tzdata
import zone
import ./random_town { pick }

pub type ModelPeriod {
  name: Text,
  zone: zone.Zone,
  day_start: Text?,
  dates: (Text, Text)? = none,
  days: Text? = none,
  hours: (Text, Text)? = none,
}

// Its ends are taken from these times, so that some of them fall on its edges.
pub fn random_period(edit rng: Rng, times: [Moment]) -> ModelPeriod {
  name = pick(edit rng, ["UTC", "America/Toronto", "America/Anchorage", "Pacific/Chatham"])
  rules = tzdata.load(name) else panic("not a zone: {name}")
  clocks = times.map(moment => rules.format("%H:%M", moment))
  day_start: Text? = if rng.below(2) == 0 { pick(edit rng, clocks) } else { none }
  var period = ModelPeriod { name, zone: rules, day_start }
  if rng.below(3) == 0 {
    ends = List.filled_by(2, _ => rules.format("%F", pick(edit rng, times))).sorted()
    period.dates = (ends[0], ends[1])
  }

  if rng.below(3) == 0 {
    period.days = pick(edit rng, ["mon", "sun", "tue,mon", "wed,sun,thu"])
  }

  (start, end) = (pick(edit rng, clocks), pick(edit rng, clocks))
  if rng.below(3) > 0 and start != end { period.hours = (start, end) }

  period
}

pub fn ModelPeriod.is_set(self) -> Bool {
  @dates is not none or @days is not none or @hours is not none
}

pub fn ModelPeriod.options(self) -> Text {
  var options = "--zone {@name}"
  if @day_start is some(clock) { options.add(" --day-start {clock}") }
  if @dates is some((first, last)) { options.add(" --dates {first}..{last}") }
  if @days is some(days) { options.add(" --days {days}") }
  if @hours is some((start, end)) { options.add(" --hours {start}-{end}") }

  options
}

// Midnight in UTC, on the service day's date.
pub fn ModelPeriod.service_day(self, moment: Moment) -> Moment {
  midnight = time.parse(@zone.format("%FT00:00:00Z", moment)) else panic("that's a time")
  if @zone.format("%H:%M", moment) < (@day_start else "04:00") { midnight - 24h } else { midnight }
}

pub fn ModelPeriod.has(self, moment: Moment) -> Bool {
  clock = @zone.format("%H:%M", moment)
  day = @service_day(moment)
  if @dates is some((first, last)) and not (first <= zone.format("%F", day) <= last) {
    return false
  }

  if @days is some(days) and not days.contains(zone.format("%a", day).lower_ascii()) {
    return false
  }

  (start, end) = @hours else return true
  if start < end { start <= clock < end } else { not (end <= clock < start) }
}
