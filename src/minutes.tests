expect parse("1970-01-02 01:05") == 1505
expect parse("1969-12-31 23:59") == -1
expect parse("9999-12-31 24:00") is none
expect parse_offset("+05:30") == 330 and parse_offset("-03:00") == -180
expect parse_offset("05:30") is none
expect format_length(59) == "59m" and format_length(125) == "2h05m"

test "a malformed time is refused" {
  text = each("", "2027-01-11", "2027-02-30 09:00", "2027-01-11 9:00", "2027-01-11 09:60")
  expect parse(text) is none
  expect parse_time_of_day(each("24:01", "-1:00", "09:00:00")) is none
}

test "a time reads back as it was written" (days: i16, minute: u16) {
  at = Int(days) * day + minute
  expect parse(format(at)) == at
}
