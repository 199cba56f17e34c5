import ./desk { desk_after, example_desk }

test "a malformed line is told why" {
  var desk = example_desk()
  for (line, rejection) in [
    ("", "unknown"),
    ("FLY ba1", "unknown"),
    ("FLIGHT ba2", "args"),
    ("FLIGHT ba2 48:00", "bad"),
    ("FLIGHT ba2 09:60", "bad"),
    ("FLIGHT ba2 9:00", "bad"),
    ("FLIGHT ba2 9:000", "bad"),
    ("FLIGHT ba2 -1:00", "bad"),
    ("VAN red 8 1000 0 60", "bad"),
    ("VAN red 8 8 0 0", "bad"),
    ("DELEGATE bo ba1 1 roof", "bad"),
    ("DELEGATE b/o ba1 1 seat", "bad"),
    ("REBOOK ann", "args"),
    ("REBOOK ann b/a", "bad"),
    ("ACKTO", "args"),
    ("ACKTO -1", "bad"),
    ("DAY 2027-02-30 +01:00 30", "bad"),
    ("OFF red 12:00", "args"),
    ("OFF red 12:00 12:00", "bad"),
    ("OFF red 12:00 11:59", "bad"),
    ("OFF red 12:00 48:00", "bad"),
    ("ON red", "args"),
    ("ON red noon", "bad"),
  ] {
    expect (line, desk.send(line)) == (line, "ERR {rejection}")
  }
}

// ## Offsets

test "an offset may be written in any of the usual ways" {
  (offset, minutes) =
    each(("Z", 0), ("z", 0), ("+02:00", 120), ("+0200", 120), ("+02", 120), ("-03:30", -210))
  desk = desk_after(["DAY 1970-01-01 {offset} 30"])
  expect desk.board.day?.midnight == Moment.epoch() - 1m * minutes
}

test "an offset with something before its sign or its Z is refused" {
  var desk = example_desk()
  day = desk.board.day
  expect desk.send("DAY 2035-02-03 {each(".5Z", ".5+02:00", ".0z", ".000-03")} 30") == "ERR bad"
  expect desk.board.day == day
}

// Returns the minutes east of UTC that a word stands for, or none if it isn't an offset.
fn offset_minutes(word: Str) -> Int? {
  if word is "Z" | "z" { return 0 }
  sign = if word.starts_with("+") { 1 } else if word.starts_with("-") { -1 } else { return none }
  (hours, minutes) = match word.size {
    3 => (word[1..], "00"[..])
    5 => (word[1..3], word[3..])
    6 if word[3] == ':' => (word[1..3], word[4..])
    else => return none
  }

  hour = try hours.parse_digits(10)
  minute = try minutes.parse_digits(10)
  if hour < 24 and minute < 60 { sign * (60 * hour + minute) } else { none }
}

fn start_of_day(offset: Str) -> Moment? {
  request = parse("DAY 1970-01-01 {offset} 30") catch reason {
    expect reason == :bad
    return none
  }

  :command(:day(day)) = request else panic("that's a DAY")
  day.midnight
}

test "DAY takes just the words that are offsets, and begins the day at midnight there" {
  pieces: List<Text> = ["+", "-", "Z", "z", ":", ".", ",", "0", "02", "30", "60"]
  var words = copy pieces
  for size in 1..=4 {
    for word in words {
      expected = offset_minutes(word).map(minutes => Moment.epoch() - 1m * minutes)
      expect (word, start_of_day(word)) == (word, expected)
    }

    if size < 4 {
      words = words.flat_map(word => pieces.map(piece => word + piece))
    }
  }
}
