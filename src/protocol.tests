// Returns the minutes east of UTC that a word stands for, or none if it isn't an offset.
fn offset_minutes(word: Str) -> Int? {
  if word is "Z" | "z" { return 0 }
  sign = if word.starts_with("+") { 1 } else if word.starts_with("-") { -1 } else { return none }
  (hours, minutes) = match word.size {
    3 => (word[1..], "00"[..])
    5 => (word[1..3], word[3..])
    6 if word[3] == ':' => (word[1..3], word[4..])
    else => return none
  }

  hour = try hours.parse_digits(10)
  minute = try minutes.parse_digits(10)
  if hour < 24 and minute < 60 { sign * (60 * hour + minute) } else { none }
}

fn start_of_day(offset: Str) -> Moment? {
  request = parse("DAY 1970-01-01 {offset} 30") catch reason {
    expect reason == :bad
    return none
  }

  :command(:day(day)) = request else panic("that's a DAY")
  day.midnight
}

test "DAY takes just the words that are offsets, and begins the day at midnight there" {
  pieces: List<Text> = ["+", "-", "Z", "z", ":", ".", ",", "0", "02", "30", "60"]
  var words = copy pieces
  for size in 1..=4 {
    for word in words {
      expected = offset_minutes(word).map(minutes => Moment.epoch() - 1m * minutes)
      expect (word, start_of_day(word)) == (word, expected)
    }

    if size < 4 {
      words = words.flat_map(word => pieces.map(piece => word + piece))
    }
  }
}
