// Reads when a message was sent, and says whether two such times could be one.
import time
import unicode
import ./zones

// Enough of a time to tell that two messages aren't one. Mail programs shift hours, so the hour
// isn't kept. `day` counts from 1970.
pub data RoughTime { day: Int, minute: time.MinuteOrSecond }

// Mail programs round minutes too.
pub fn RoughTime.differs_from(self, other: RoughTime) -> Bool {
  (@day - other.day).abs() > 1 or 1 < (@minute - other.minute).abs() < 59
}

// All the times that don't differ from this one, which is among them.
pub fn RoughTime.neighbors(self) -> List<RoughTime> {
  claim every other: RoughTime { result.has(other) == not @differs_from(other) }

  (earlier, later) = ((@minute + 59) % 60, (@minute + 1) % 60)
  [@day - 1, @day, @day + 1].flat_map(day => {
    [earlier, @minute, later].map(minute => RoughTime { day, minute })
  })
}

// All of a time that has to agree for two headers to match, apart from its zone. `hour` is from 0
// to 23.
pub data ExactTime { rough: RoughTime, hour: Int, second: Int? }

// What a `Sent:` or `Date:` line says. Any text after the time is its `zone` or its `remark`.
pub data HeaderTime { exact: ExactTime, zone: Str = "", remark: Str = "" }

// `value` is what follows `Sent:` or `Date:`.
pub fn of_header(value: Str) -> HeaderTime? {
  words = words_of(value)
  (exact, rest) = try leading_time(words)
  if rest.is_empty() { return HeaderTime { exact } }
  tail = after_words(value, words[..words.size - rest.size])
  match zones.classify(rest) {
    :zone => HeaderTime { exact, zone: tail }
    :remark => HeaderTime { exact, remark: tail }
    :unreadable => none
  }
}

// `text` is what follows the `On` of `On … wrote:`. A name, which may be hidden, ends it.
pub fn of_attribution(text: Str) -> RoughTime? {
  words = words_of(text)
  (exact, _) = try leading_time(words)
  exact.rough
}

fn words_of(text: Str) -> List<Str> {
  unicode.split_where(text, char => char.is_space() or char == ',').filter(word => word != "")
}

fn after_words(text: Str, first_words: [Str]) -> Str {
  var rest = text
  for word in first_words {
    rest = rest.cut_text(word).1 else panic("the text has these words")
  }

  rest
}

const weekdays: [Str; 7] = [
  "Monday", "Tuesday", "Wednesday", "Thursday", "Friday", "Saturday", "Sunday",
]

// Returns the time, and the words after it.
fn leading_time(all: [Str]) -> (ExactTime, [Str])? {
  words = if name_number(try all.first(), weekdays) is none { all } else { all[1..] }
  match words {
    [month, day, year, "at", clock, half, ..] if is_half_of_day(half) =>
      (try parse_time(year, name_number(month, time.month_names), day, clock, half), words[6..])
    [month, day, year, clock, half, ..] if is_half_of_day(half) =>
      (try parse_time(year, name_number(month, time.month_names), day, clock, half), words[5..])
    [date, clock, half, ..] if is_half_of_day(half) => {
      [month, day, year] = date.split('/').list() else return none
      (try parse_time(year, number(month, 1, 2), day, clock, half), words[3..])
    }
    [day, month, year, clock, ..] =>
      (try parse_time(year, name_number(month, time.month_names), day, clock, none), words[4..])
    else => none
  }
}

fn is_half_of_day(word: Str) -> Bool { word.lower_ascii() is "am" | "pm" }

// Counts from 1. A short name is three letters or more, as in Sep or Sept.
fn name_number(word: Str, names: [Str]) -> Int? {
  start = word.trim_suffix(".")
  if start.size < 3 { return none }
  (try names.find_where(name => name.first_bytes(start.size).equals_no_case_ascii(start))) + 1
}

fn parse_time(year: Str, month: Int?, day: Str, clock: Str, half: Str?) -> ExactTime? {
  date = try time.Date.of(try number(year, 4, 4), try month, try number(day, 1, 2))
  (hour, some(rest)) = clock.cut(':') else return none
  (minute, second) = rest.cut(':')
  of_day = try time.TimeOfDay.of(
    try number(hour, 1, 2),
    try number(minute, 2, 2),
    try number(second else "00", 2, 2),
  )
  ExactTime {
    rough: RoughTime { day: date.day_number(), minute: of_day.minute },
    hour: try hour_of_day(of_day.hour, half),
    second: if second is none { none } else { of_day.second },
  }
}

fn hour_of_day(hour: Int, half: Str?) -> Int? {
  is_afternoon = (half else return hour).equals_no_case_ascii("pm")
  if not (1 <= hour <= 12) { return none }
  hour % 12 + if is_afternoon { 12 } else { 0 }
}

fn number(digits: Str, min_digits: Int, max_digits: Int) -> Int? {
  if min_digits <= digits.size <= max_digits { digits.parse_digits(10) } else { none }
}
