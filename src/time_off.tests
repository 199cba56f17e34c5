import ./desk { Desk, desk_after, example_desk }

// Returns the last word of red's row.
fn red_periods(desk: Desk) -> Text { desk.rows("VAN red")[0].cut_last(' ').1 else "" }

// ## Entering it

test "a van's row ends with its periods, earliest first and never merged" {
  var desk = desk_after(["VAN red 4 6 1 90", "VAN blue 7 9 0 90"])
  without = desk.rows("")
  desk.send_all(["OFF Red 17:00 47:59", "OFF red 12:00 12:45", "OFF red 12:45 13:00"])
  desk.send_all(["OFF red 12:30 12:40", "OFF red 12:00 12:45"])
  expect desk.rows("")
    == ["{without[0]} off=12:00-12:45,12:30-12:40,12:45-13:00,17:00-47:59", without[1]]

  desk.send_all(["ON red 12:30", "OFF red 12:00 12:10", "OFF red 12:45 18:00"])
  expect red_periods(desk) == "off=12:00-12:10,12:45-18:00,17:00-47:59"

  desk.send_all(["ON red 12:00", "ON red 12:45", "ON red 17:00"])
  expect desk.rows("") == without
}

test "a rejected period is told why" {
  var desk = example_desk()
  desk.send_all(["OFF red 12:00 13:00"])
  for (line, rejection) in [
    ("OFF red 12:00", "args"),
    ("OFF red 12:00 12:00", "bad"),
    ("OFF red 12:00 11:59", "bad"),
    ("OFF red 12:00 48:00", "bad"),
    ("OFF green 12:00 13:00", "missing"),
    ("ON red", "args"),
    ("ON red noon", "bad"),
    ("ON red 12:30", "missing"),
    ("ON blue 12:00", "missing"),
    ("ON green 12:00", "missing"),
  ] {
    expect (line, desk.send(line)) == (line, "ERR {rejection}")
  }
}

test "a van has up to ten periods, and one can still be replaced then" {
  var desk = example_desk()
  for hour in 12..22 { desk.send_all(["OFF red {hour}:00 {hour}:45"]) }

  expect desk.send("OFF red {each("11:00", "12:30", "22:00")} 23:00") == "ERR full"
  desk.send_all(["OFF red 12:00 12:30", "OFF blue 22:00 23:00"])
  expect red_periods(desk).starts_with("off=12:00-12:30,13:00-13:45,")
  desk.send_all(["ON red 13:00", "OFF red 22:00 23:00"])
}

test "correcting the van or the day leaves its periods as they were entered" {
  var desk = desk_after(["VAN red 4 6 1 90", "OFF red 12:00 12:45", "VAN red 5 6 1 60"])
  desk.send_all(["DAY 1970-01-01 +00:00 30", "PLAN", "DAY 1970-01-02 +03:00 30"])
  expect red_periods(desk) == "off=12:00-12:45"
}

// ## At the curb

test "nobody can board from a period's first minute until it ends" {
  var desk = example_desk()
  desk.set_clock(9, each(0, 4))
  desk.send_all(["OFF red 09:00 09:05"])
  board = desk.rows("")
  expect desk.send_as(each(:greeter, :driver("red")), "BOARD ann red/1") == "ERR off"
  expect desk.rows("") == board

  desk.set_clock(each(8, 9), 5)
  desk.send_all(["BOARD ann red/1"])
}

test "a boarding during time off is told any other reason first" {
  var desk = example_desk()
  desk.set_clock(8, 59)
  desk.send_all(["FLIGHT f3 15:00", "DELEGATE cy f3 1 wheelchair", "BOARD bo red/1"])
  desk.send_all(["OFF red 00:00 09:05"])
  expect desk.send("BOARD ann red/2") == "ERR wrong_run"
  expect desk.send("BOARD cy red/2") == "ERR not_next"
  expect desk.send("BOARD bo red/2") == "ERR boarded"
  expect desk.send("BOARD bo red/1") == "OK"

  desk.set_clock(0, -1)
  expect desk.send("BOARD ann red/1") == "ERR early"
}
