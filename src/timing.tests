expect parse_time("0:05") == 5000
expect parse_time("90:00.5") == 5_400_500
expect parse_time("01:02:03.004") == 3_723_004
expect format_time(3_723_004) == "01:02:03.004"

test "a time that could be misread is refused" {
  text = each(
    "",
    "5",
    "1:5",
    "1:60",
    "1:60:00",
    "1:00:00:00",
    "-1:00",
    "1:00.",
    "1:00.1234",
    "1:00.-1",
    " 1:00",
    "9999999999999999:00",
    "99999999999999999999:00",
  )
  expect parse_time(text) is none
}

test "a span has to end after it starts" {
  expect parse_span(each("1:00-1:00", "2:00-1:00", "1:00", "1:00-", "-1:00")) is none
}

test "a span reads back as it was written" (span: Span) { expect parse_span("{span}") == span }

test "spans that only touch don't overlap" {
  expect not Span { start: 0, end: 5 }.overlaps(Span { start: 5, end: 9 })
  expect Span { start: 0, end: 6 }.overlaps(Span { start: 5, end: 9 })
}
