import ./desk { Desk, desk_after, example_desk, planned_desk }

// Returns the last word of red's row.
fn red_periods(desk: Desk) -> Text { desk.rows("VAN red")[0].cut_last(' ').1 else "" }

// ## Entering it

test "a van's row ends with its periods, earliest first and never merged" {
  var desk = desk_after(["VAN red 4 6 1 90", "VAN blue 7 9 0 90"])
  without = desk.rows("")
  desk.send_all(["OFF Red 17:00 47:59", "OFF red 12:00 12:45", "OFF red 12:45 13:00"])
  desk.send_all(["OFF red 12:30 12:40", "OFF red 12:00 12:45"])
  expect desk.rows("")
    == ["{without[0]} off=12:00-12:45,12:30-12:40,12:45-13:00,17:00-47:59", without[1]]

  desk.send_all(["ON red 12:30", "OFF red 12:00 12:10", "OFF red 12:45 18:00"])
  expect red_periods(desk) == "off=12:00-12:10,12:45-18:00,17:00-47:59"

  desk.send_all(["ON red 12:00", "ON red 12:45", "ON red 17:00"])
  expect desk.rows("") == without
}

test "a rejected period is told why" {
  var desk = example_desk()
  desk.send_all(["OFF red 12:00 13:00"])
  for (line, rejection) in [
    ("OFF green 12:00 13:00", "missing"),
    ("ON red 12:30", "missing"),
    ("ON blue 12:00", "missing"),
    ("ON green 12:00", "missing"),
  ] {
    expect (line, desk.send(line)) == (line, "ERR {rejection}")
  }
}

test "a van has up to ten periods, and one can still be replaced then" {
  var desk = example_desk()
  for hour in 12..22 { desk.send_all(["OFF red {hour}:00 {hour}:45"]) }

  expect desk.send("OFF red {each("11:00", "12:30", "22:00")} 23:00") == "ERR full"
  desk.send_all(["OFF red 12:00 12:30", "OFF blue 22:00 23:00"])
  expect red_periods(desk).starts_with("off=12:00-12:30,13:00-13:45,")
  desk.send_all(["ON red 13:00", "OFF red 22:00 23:00"])
}

test "correcting the van or the day leaves its periods as they were entered" {
  var desk = desk_after(["VAN red 4 6 1 90", "OFF red 12:00 12:45", "VAN red 5 6 1 60"])
  desk.send_all(["DAY 1970-01-01 +00:00 30", "PLAN", "DAY 1970-01-02 +03:00 30"])
  expect red_periods(desk) == "off=12:00-12:45"
}

// ## Planning round it

const bo_to_blue: List<Text> = ["TRANSFER bo number=1 from=red to=blue awaiting=red,blue"]

test "time off that fits changes only the van's row, but a delay may then no longer fit" {
  var desk = example_desk()
  others = desk.rows("").filter(row => not row.starts_with("VAN red"))
  desk.send_all(["OFF red 10:40 11:30"])
  expect desk.rows("")
    == ["VAN red seats=4 bags=6 wheelchairs=1 round-trip=90 off=10:40-11:30"] + others

  desk.send_all(["DELAY lh400 09:25"])
  expect desk.runs() == ["red/1 09:10 ann", "blue/1 09:25 bo"]
  expect desk.rows("TRANSFER") == bo_to_blue
}

test "a run waits for a period to end, if that's within the limit" {
  var desk = example_desk()
  desk.send_all(["OFF red 08:00 09:20"])
  expect desk.runs() == ["red/1 09:20 ann bo"] and desk.rows("TRANSFER") == []
}

test "a run goes early to be back for a period, and whoever would miss it is moved" {
  var desk = example_desk()
  desk.send_all(["OFF red 10:30 11:30"])
  expect desk.runs() == ["red/1 09:00 ann", "blue/1 09:10 bo"] and desk.late() == []
  expect desk.rows("TRANSFER") == bo_to_blue
}

test "a breakdown moves whoever has another place, and the rest go as soon as it's mended" {
  var desk = example_desk()
  desk.send_all(["OFF red 08:00 47:59"])
  expect desk.runs() == ["red/1 47:59 ann", "blue/1 09:10 bo"] and desk.late() == ["ann"]
  expect desk.rows("TRANSFER") == bo_to_blue

  desk.send_all(["OFF red 08:00 09:15"])
  expect desk.runs() == ["red/1 09:15 ann", "blue/1 09:10 bo"] and desk.late() == []

  desk.send_all(["ON red 08:00"])
  expect desk.runs() == ["red/1 09:00 ann", "blue/1 09:10 bo"]
  expect red_periods(desk) == "round-trip=90" and desk.rows("TRANSFER") == bo_to_blue
  expect desk.send("ON red 08:00") == "ERR missing"
}

test "the first plan keeps clear of periods, and of a gap that's too short for a round trip" {
  var desk = desk_after(["DAY 2035-05-14 +02:00 30", "VAN red 1 6 0 60", "OFF red 11:30 12:00"])
  desk.send_all(["OFF red 10:30 11:00", "FLIGHT a 09:00"])
  desk.send_all(["DELEGATE ann a 1 seat", "DELEGATE bo a 1 seat", "PLAN"])
  expect desk.runs() == ["red/1 09:00 ann", "red/2 12:00 bo"] and desk.late() == ["bo"]
  expect red_periods(desk) == "off=10:30-11:00,11:30-12:00"

  desk.send_all(["ON red 11:30"])
  expect desk.runs() == ["red/1 09:00 ann", "red/2 11:00 bo"]
}

test "before PLAN, time off gives nobody a run" {
  var desk = desk_after(["DAY 1970-01-01 +00:00 30", "VAN red 4 9 0 60", "FLIGHT f1 09:00"])
  desk.send_all(["DELEGATE ann f1 1 seat", "OFF red 08:00 10:00", "OFF red 08:00 09:00"])
  desk.send_all(["ON red 08:00"])
  expect desk.runs() == []
}

test "a run with someone aboard may cut into a period, but isn't planned to leave during one" {
  var desk = example_desk()
  desk.set_clock(9, 0)
  desk.send_all(["BOARD ann red/1", "OFF red 10:00 11:00"])
  expect desk.runs() == ["red/1 09:10 ann bo"]

  desk.send_all(["OFF red 09:00 09:45", "BOARD ann red/1"])
  expect desk.runs() == ["red/1 09:45 ann", "blue/1 09:10 bo"] and desk.late() == ["ann"]

  desk.send_all(["DEPART red/1"])
  expect desk.rows("RUN red/1")[0].starts_with("RUN red/1 left=09:00 ")
  expect desk.rows("VAN red")[0].ends_with(" back=10:30 off=09:00-09:45,10:00-11:00")
  desk.send_all(["BACK red 10:15"])
}

test "someone can join a run that has been boarded, though it cuts into a period" {
  var desk = example_desk()
  desk.set_clock(9, 0)
  desk.send_all(["BOARD ann red/1", "OFF red 10:00 11:00", "DELEGATE cy lh400 1 seat"])
  expect desk.runs() == ["red/1 09:10 ann bo cy"]
}

test "only less time off helps someone who was late already, whichever van they're on" {
  var desk = planned_desk(["red 1 9 0 60"], ["f1 09:00 ann bo"])
  desk.send_all(["VAN blue 1 9 0 60", "VAN green 0 0 0 60", "OFF red 15:00 16:00"])
  desk.send_all(["OFF green 15:00 16:00", "OFF green 15:00 16:01", "OFF green 15:00 16:01"])
  expect desk.runs() == ["red/1 09:00 ann", "red/2 10:00 bo"]

  desk.send_all([each("OFF green 15:00 16:00", "ON green 15:00")])
  expect desk.runs() == ["red/1 09:00 ann", "blue/1 09:00 bo"]
}

test "less time off brings only that van's runs forward" {
  var desk = planned_desk(["red 1 9 0 60", "blue 1 9 0 60"], ["f1 09:00 ann bo"])
  desk.send_all(["BACK blue 09:20", "BACK blue 08:00", "OFF red 08:00 09:20", "ON red 08:00"])
  expect desk.runs() == ["red/1 09:00 ann", "blue/1 09:20 bo"]
}

test "a run isn't hurried for a later one that time off holds anyway" {
  var desk = planned_desk(["red 2 9 0 60"], ["f1 09:00 ann", "f2 09:40 bo"])
  desk.send_all(["DELAY f2 10:00", "BACK red 09:20", "BACK red 08:00"])
  expect desk.runs() == ["red/1 09:20 ann", "red/2 10:20 bo"]
  desk.send_all(["OFF red 10:30 12:00"])
  expect desk.runs() == ["red/1 09:20 ann", "red/2 12:00 bo"]
}

// ## At the curb

test "nobody can board from a period's first minute until it ends" {
  var desk = example_desk()
  desk.set_clock(9, each(0, 4))
  desk.send_all(["OFF red 09:00 09:05"])
  board = desk.rows("")
  expect desk.send_as(each(:greeter, :driver("red")), "BOARD ann red/1") == "ERR off"
  expect desk.rows("") == board

  desk.set_clock(each(8, 9), 5)
  desk.send_all(["BOARD ann red/1"])
}

test "a boarding during time off is told any other reason first" {
  var desk = example_desk()
  desk.set_clock(8, 59)
  desk.send_all(["FLIGHT f3 15:00", "DELEGATE cy f3 1 wheelchair", "BOARD bo red/1"])
  desk.send_all(["OFF red 00:00 09:05"])
  expect desk.send("BOARD ann red/2") == "ERR wrong_run"
  expect desk.send("BOARD cy red/2") == "ERR not_next"
  expect desk.send("BOARD bo red/2") == "ERR boarded"
  expect desk.send("BOARD bo red/1") == "OK"

  desk.set_clock(0, -1)
  expect desk.send("BOARD ann red/1") == "ERR early"
}
