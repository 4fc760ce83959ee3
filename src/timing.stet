// Times in a recording, and stretches between two of them.
import json { Json }

// Milliseconds from the start of a recording.
pub type Time = Size

// A span includes its start and not its end, so two that only touch have nothing in common.
pub data Span is Json { start: Time, end: Time } where start < end

pub spec fn includes(span: Span, time: Int) -> Bool { span.start <= time < span.end }

pub fn Span.overlaps(self, other: Span) -> Bool {
  claim result == any time: Int { includes(self, time) and includes(other, time) }

  spec first = max(@start, other.start)
  prove if @start < other.end and other.start < @end {
    includes(self, first) and includes(other, first)
  }

  @start < other.end and other.start < @end
}

pub fn Span.covers(self, inner: Span) -> Bool { @start <= inner.start and inner.end <= @end }

// Returns none unless there's some time between the two.
pub fn span_between(start: Time, end: Time) -> Span? {
  if start < end { Span { start, end } } else { none }
}

// Reads MM:SS or HH:MM:SS, with up to three decimal places. The first field may be of any size.
pub fn parse_time(text: Str) -> Time? {
  (clock, decimals) = text.cut('.')
  fields = clock.split(':').list()
  if not 2 <= fields.size <= 3 { return none }

  var seconds: Time = 0
  for position, field in fields {
    number = try Time.of(try field.parse_digits(10))
    if position > 0 and (field.size != 2 or number >= 60) { return none }
    seconds = try Time.of(seconds * 60 + number)
  }

  milliseconds = if decimals is some(digits) { try parse_milliseconds(digits) } else { 0 }
  Time.of(try (try seconds.checked_mul(1000)).checked_add(milliseconds))
}

fn parse_milliseconds(decimals: Str) -> Int? {
  if not 1 <= decimals.size <= 3 { return none }
  decimals.pad_end(3, '0').parse_digits(10)
}

// Writes HH:MM:SS.mmm, as WebVTT does.
pub fn format_time(time: Time) -> Text {
  seconds = time / 1000
  clock = "{(seconds / 3600).zero_pad(2)}:{(seconds / 60 % 60).zero_pad(2)}"
  "{clock}:{(seconds % 60).zero_pad(2)}.{(time % 1000).zero_pad(3)}"
}

// Reads FROM-TO.
pub fn parse_span(text: Str) -> Span? {
  (from, to) = text.cut('-')
  span_between(try parse_time(from), try parse_time(try to))
}

pub Span is Shown {
  fn text(self) -> Text { "{format_time(@start)}-{format_time(@end)}" }
}
