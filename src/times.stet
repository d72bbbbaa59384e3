// Dates and lengths of time, as people read and write them. The program counts in whole minutes.
import time
import zone

pub const hour = 60
pub const day = 24 * hour

const units: [(u8, Int); 3] = [('d', day), ('h', hour), ('m', 1)]

// Reads a length such as 90m, 4h or 1d12h30m. Its units have to go from large to small.
pub fn parse_length(text: Str) -> Int? {
  if text.is_empty() { return none }

  var rest = text, minutes = 0
  for (letter, unit) in units {
    (digits, some(after)) = rest.cut(letter) else continue
    count = try Int.of(try digits.to_u64())
    minutes = try minutes.checked_add(try count.checked_mul(unit))
    rest = after
  }

  if rest.is_empty() { minutes } else { none }
}

// Writes a length exactly, in the form that `parse_length` reads.
pub fn length_text(minutes: Int) -> Text {
  require minutes >= 0

  if minutes == 0 { return "0m" }

  var text = "", left = minutes
  for (letter, unit) in units {
    if left >= unit { text.add("{left / unit}{Char(letter)}") }
    left %= unit
  }

  text
}

// Reads a date such as 2027-01-11 and a time such as 08:00.
pub fn parse_moment(date: Str, clock: Str) -> Moment? {
  if clock.size != "08:00".size { return none }
  time_of_day = try time.TimeOfDay.parse(clock)
  (try time.Date.parse(date)).at(time_of_day)
}

// Converts between dates and minutes since the rehearsal's beginning.
pub data Calendar { beginning: Moment }

pub fn Calendar.minute_of(self, moment: Moment) -> Int { (moment - @beginning).seconds() / 60 }

// The last minute of the year 9999. No later one can be written as a date.
pub fn Calendar.last_minute(self) -> Int { @minute_of(Moment.from_ms(time.max_millis)) }

pub fn Calendar.minute_of_day(self, minute: Int) -> Int {
  time.time_of_day(@beginning + 1m * minute).ms_since_midnight() / 60_000
}

// Labels a time on a scale: by its day at midnight, and otherwise by the clock.
pub fn Calendar.tick_text(self, minute: Int) -> Text {
  text = @date_text(minute)
  (date, clock) = text.cut_last(' ')
  if clock is some(hours) and hours != "00:00" { hours } else { date }
}

pub const date_width = "Mon 11 Jan 08:00".size

// Every date is `date_width` wide. One in another year gives the year in place of the weekday.
pub fn Calendar.date_text(self, minute: Int) -> Text {
  require minute <= @last_minute()

  moment = @beginning + 1m * minute
  is_this_year = time.date(moment).year == time.date(@beginning).year
  if is_this_year {
    zone.format("%a %d %b %H:%M", moment)
  } else {
    zone.format("%Y-%m-%d %H:%M", moment)
  }
}
