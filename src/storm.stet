// A storm: one wind after another. Each line of its file lasts until the next line's time:
//
//     2027-01-09 06:00 8 250
//     2027-01-09 18:00 14 280 stable
//     2027-01-10 03:00 end
import time
import ./forecast { Bearing, Forecast, Speed, Stability }
import ./text_file { Mistake }

// There are no zones or clock changes, so times are kept as if they were in UTC.
pub data Period { start: Moment, end: Moment, forecast: Forecast } where start < end

pub spec fn Period.covers(self, moment: Moment) -> Bool { @start <= moment < @end }

pub fn Period.days(self) -> F64 { F64((@end - @start).seconds()) / 86_400.0 }

// Writes a time as a storm's file does.
pub fn time_text(moment: Moment) -> Text {
  clock = time.time_of_day(moment)
  "{time.date(moment)} {clock.hour.zero_pad(2)}:{clock.minute.zero_pad(2)}"
}

pub type Storm { pub readonly periods: List<Period> } where periods.size > 0
  // Each period starts as the one before it ends.
  claim every at in 1..@periods.size { @periods[at].start == @periods[at - 1].end }
  claim every at, period in @periods {
    every later in at + 1..@periods.size { period.end <= @periods[later].start }
  }

spec fn Storm.blows(self, forecast: Forecast, moment: Moment) -> Bool {
  any period in @periods { period.covers(moment) and period.forecast == forecast }
}

pub fn Storm.new(first: Period) -> Storm { Storm { periods: [first] } }

pub fn Storm.start(self) -> Moment { @periods[0].start }
pub fn Storm.end(self) -> Moment { @periods[@periods.size - 1].end }

// Returns the earliest period with the highest forecast speed.
pub fn Storm.peak(self) -> Period {
  @periods.max_by(period => period.forecast.speed) else panic("a storm has a period")
}

// Adds a wind that blows until `end`. If it's the wind that was already blowing, the last period
// grows. So a period that's split in two makes the very same storm, and not even rounding differs.
pub fn Storm.add(edit self, forecast: Forecast, end: Moment) {
  require end > @end()

  // The new wind blows for just the time that's added, and the earlier ones are as they were.
  claim every moment: Moment, wind: Forecast {
    @blows(wind, moment)
      == ((old self).blows(wind, moment) or (wind == forecast and (old self).end() <= moment < end))
  }

  last = @periods[@periods.size - 1]
  if last.forecast == forecast {
    @periods[@periods.size - 1] = Period { ..last, end }
  } else {
    @periods.push(Period { start: last.end, end, forecast })
  }
}

// Splitting a period in two, with the same wind, gives the very same storm, wherever the period is.
pub fn ignores_a_split(before: Storm, period: Period, cut: Moment) -> ProofOnly<Bool> {
  require period.start < cut < period.end

  claim result

  var first = Storm(Period { ..period, end: cut })
  first.add(period.forecast, period.end)
  var whole = copy before, split = copy before
  if before.end() == period.start {
    whole.add(period.forecast, period.end)
    split.add(period.forecast, cut)
    split.add(period.forecast, period.end)
  }

  proof_only(identical(first, Storm(period)) and identical(split, whole))
}

// A line of the file. The one that says `end` has no forecast.
data Entry { time: Moment, forecast: Forecast? }

// A line that gives no stability has `usual`.
pub fn parse(text: Str, usual: Stability) -> Storm {
  var storm: Storm? = none, previous: Entry? = none
  text_file.each_entry(text, (_, line) => {
    entry = parse_line(line.words().list(), usual)
    if previous is some(before) {
      period = between(before, entry)
      if edit storm is some(so_far) {
        so_far.add(period.forecast, period.end)
      } else {
        storm = Storm(period)
      }
    } else if entry.forecast is none {
      fail Mistake { problem: "expected a wind before end" }
    }

    previous = entry
  })

  if previous?.forecast is not none {
    fail Mistake { problem: "expected a last line such as 2027-01-10 03:00 end" }
  }

  storm else fail Mistake { problem: "a storm needs at least one wind" }
}

fn between(before: Entry, after: Entry) -> Period {
  forecast = before.forecast else fail Mistake { problem: "the storm has already ended" }
  if after.time <= before.time {
    fail Mistake { problem: "the time has to be later than {time_text(before.time)}" }
  }

  Period { start: before.time, end: after.time, forecast }
}

fn parse_line(words: [Str], usual: Stability) -> Entry {
  match words {
    [date, clock, "end"] => Entry { time: parse_time(date, clock), forecast: none }
    [date, clock, speed, from] => Entry {
      time: parse_time(date, clock),
      forecast: parse_forecast(speed, from, usual),
    }
    [date, clock, speed, from, air] => Entry {
      time: parse_time(date, clock),
      forecast: parse_forecast(speed, from, parse_stability(air)),
    }
    else => fail Mistake {
      problem: "expected a date and a time, and then end, or a speed, a direction and any stability",
    }
  }
}

fn parse_time(date: Str, clock: Str) -> Moment {
  day = time.Date.parse(date)
    else fail Mistake { problem: "expected a real date such as 2027-01-09, but found {date}" }

  // The library would take seconds too.
  if clock.size == "00:00".size and time.TimeOfDay.parse(clock) is some(at) { return day.at(at) }
  fail Mistake { problem: "expected a time from 00:00 to 23:59, but found {clock}" }
}

fn parse_forecast(speed: Str, from: Str, stability: Stability) -> Forecast {
  Forecast {
    speed: read_speed(speed)
      else fail Mistake { problem: "expected a speed from 0 to 200 m/s, but found {speed}" },
    from: read_bearing(from)
      else fail Mistake { problem: "expected a direction from 0 to 360 degrees, but found {from}" },
    stability,
  }
}

fn read_speed(word: Str) -> Speed? { Speed.of(try word.to_float()) }
fn read_bearing(word: Str) -> Bearing? { Bearing.of(try word.to_float()) }

fn parse_stability(word: Str) -> Stability {
  Stability.from_name(word.replace("-", "_")) else fail Mistake {
    problem: "expected unstable, neutral, stable or very-stable, but found {word}",
  }
}
