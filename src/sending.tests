fn may(day: Int, minute: time.MinuteOrSecond) -> RoughTime {
  RoughTime {
    day: (time.Date.of(2019, 5, day) else panic("May has that day")).day_number(),
    minute,
  }
}

test "each form is read, with or without its weekday, seconds and zone" {
  weekday = each("", "Tue, ", "Tuesday, ", "Tues. ")
  form = each(
    "May 7, 2019 1:17* PM",
    "May 7, 2019 at 1:17*\u{202f}PM",
    "May 07, 2019, at 12:17* am",
    "7 May 2019 13:17*",
    "07 May 2019 00:17*",
    "5/7/2019 1:17* PM",
    "05/07/2019 01:17* AM",
  )
  zone = each("", " -0400", " +0000 (UTC)", " EDT", " GMT+2", " Eastern Daylight Time")
  text = weekday + form.replace("*", each("", ":45")) + zone
  expect of_header(" {text}\r")?.exact.rough == may(7, 17)
  expect of_attribution("{text}{each("", ",")} {each("Ann Roe", "(b)(6)")} wrote:") == may(7, 17)
}

test "each hour of the day is the same on both clocks" {
  hour = each(0..24)
  on_dial = [12, 1, 2, 3, 4, 5, 6, 7, 8, 9, 10, 11][hour % 12]
  half = if hour < 12 { each("AM", "am") } else { each("PM", "pm") }
  expect of_header("7 May 2019 {hour}:17")?.exact.hour == hour
  expect of_header("5/7/2019 {on_dial}:17 {half}")?.exact.hour == hour
}

test "a month's name may be short or long" {
  month = each(1..=12)
  name = time.month_names[month - 1].first_bytes(each(3, 4, 9))
  expect of_header("{month}/28/2019 1:17 PM") is some(sent)
    and of_header("{name} 28, 2019 1:17 PM") == sent
    and of_header("28 {name} 2019 13:17") == sent
}

test "a time that's missing, impossible or in another form isn't read" {
  text = each(
    "",
    "Tuesday",
    "May 7, 2019",
    "February 29, 2019 1:17 PM",
    "13/7/2019 1:17 PM",
    "May 0, 2019 1:17 PM",
    "May 7, 2019 13:17 PM",
    "May 7, 2019 0:17 AM",
    "May 7, 2019 1:60 PM",
    "7 May 2019 24:17",
    "7 May 2019 13:17:61",
    "7 May 2019 1:17 PM",
    "May 7, 2019 1:7 PM",
    "May 7, 2019 13:17",
    "Ma 7, 2019 1:17 PM",
    "5/7/19 1:17 PM",
    "7/5/2019 13:17",
    "2019-05-07 13:17",
  )
  expect of_header(text) is none and of_attribution("{text} Ann wrote:") is none
}

test "a header's time is read before a zone or a remark in capitals, but not before other words" {
  expect of_header("May 7, 2019 1:17 PM EDT") is some(HeaderTime { zone: " EDT", remark: "", .. })
  expect of_header("May 7, 2019 1:17 PM EDT NOT SENT")
    is some(HeaderTime { zone: "", remark: " EDT NOT SENT", .. })
  expect of_header("May 7, 2019 1:17 PM or so") is none
}

test "a time isn't read if any of it is blacked out" {
  text =
    each("Tue, 7 May 2019 13:17:45 -0400", "Tuesday, May 7, 2019 1:17 PM EDT", "5/7/2019 1:17 PM")
  mark = each("██", "XXXX", "(b)(6)", "(B)(6)", "[redacted]")
  for from in 0..text.size {
    for to in from + 1..=text.size {
      dark = "{text[..from]}{mark}{text[to..]}"
      expect (dark, of_header(dark)) == (dark, none)
    }
  }
}

test "times differ by more than a day, or more than a minute" {
  expect not may(7, 17).differs_from(may(each(6, 7, 8), each(16, 17, 18)))
  expect not may(7, 59).differs_from(may(8, 0)) and not may(7, 0).differs_from(may(7, 59))
  expect may(7, 17).differs_from(each(may(5, 17), may(9, 17), may(7, 15), may(7, 19)))
  expect may(7, 59).differs_from(may(7, 1)) and may(7, 0).differs_from(may(7, 58))
}

test "any text can be given for a time" (text: Text) {
  expect of_header(text) is none or of_attribution(text) == of_header(text)?.exact.rough
}
