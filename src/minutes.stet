// The time, in whole minutes since the midnight that began moving day.

// The range holds any reading of the clock, even one that's set to the wrong century.
pub type Minute = Int where -(1 << 40) <= it <= 1 << 40

pub const minutes_per_day = 24 * 60

// Reads a time of day such as 7:05 or 19:30.
pub fn parse_time(text: Str) -> Minute? {
  (hour_digits, some(minute_digits)) = text.cut(':') else return none
  hour = try hour_digits.parse_digits(10)
  minute = try minute_digits.parse_digits(10)
  if hour >= 24 or minute >= 60 or minute_digits.size != 2 { return none }
  Int(hour) * 60 + Int(minute)
}

// What a clock on the wall shows at that minute.
pub fn format_time(minute: Int) -> Text {
  claim result == clock_face(minute)

  of_day = minute.floor_mod(minutes_per_day)
  "{(of_day / 60).zero_pad(2)}:{(of_day % 60).zero_pad(2)}"
}

pub spec fn clock_face(minute: Int) -> [u8] {
  two_digits(minute.floor_mod(1440) / 60) + ":" + two_digits(minute.floor_mod(60))
}

spec fn two_digits(number: Int) -> [u8] {
  (if number < 10 { "0" } else { "" }) + signed_decimal(number)
}

test parse_time {
  "7:05"     => 425
  "23:59"    => 1439
  "24:00"    => none
  "7:60"     => none
  "7:5"      => none
  "-1:00"    => none
  "7"        => none
  "07:05:00" => none
}

test format_time {
  425  => "07:05"
  1450 => "00:10"
}
