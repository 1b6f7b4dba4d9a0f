// Time since kick-off, as a match clock shows it: 12:05, or 12:05.250.

// Returns none if the text isn't such a time, or is more than a Duration can hold.
pub fn parse(text: Str) -> Duration? {
  (clock, fraction) = text.cut('.')
  (minute_digits, some(second_digits)) = clock.cut(':') else return none
  decimals = fraction else "0"
  if second_digits.size != 2 or not (1 <= decimals.size <= 3) { return none }

  minutes = try Int.of(try minute_digits.parse_digits(10))
  seconds = try second_digits.parse_digits(10)
  ms = try decimals.pad_end(3, '0').parse_digits(10)
  if seconds >= 60 { return none }

  micros = i128(minutes) * 60_000_000 + i128(seconds) * 1_000_000 + i128(ms) * 1000
  Duration.checked_from_micros(try Int.of(micros))
}

pub fn format(time: Duration) -> Text {
  ms = time.ms()
  "{(ms / 60_000).zero_pad(2)}:{(ms / 1000 % 60).zero_pad(2)}.{(ms % 1000).zero_pad(3)}"
}

test parse {
  "0:00"                    => 0s
  "12:05.25"                => 725250ms
  "120:59.001"              => 7259001ms
  "12"                      => none
  "12:5"                    => none
  "12:60"                   => none
  "-1:00"                   => none
  "1:00."                   => none
  "1:00.0001"               => none
  "99999999999:00"          => none
  "18446744073709551615:00" => none
}

test "a time reads back as it was written" (ms: u32) {
  expect parse(format(Duration.from_ms(ms))) == Duration.from_ms(ms)
}
