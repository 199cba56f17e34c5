// What happens to a run that's overdue, and so can no longer be back before its van's time off.
import ./desk { Desk, desk_after, example_desk, planned_desk }

const shift_end: Str = "OFF red 10:00 47:59"
const lunch: Str = "OFF red 10:00 10:45"
const add_blue: Str = "VAN blue 7 9 0 60"

// Ann and Bo are on red/1 at 09:00, and it's now 09:01.
fn overdue_desk(before_plan: [Str], after_plan: [Str] = [add_blue]) -> Desk {
  var desk = desk_after(["DAY 2035-05-14 +02:00 30"])
  desk.set_clock(9, 0)
  desk.send_all(["VAN red 4 6 0 60", "FLIGHT a 09:00", "FLIGHT y 09:20", "FLIGHT z 15:00"])
  desk.send_all(["DELEGATE ann a 1 seat", "DELEGATE bo a 1 seat"])
  desk.send_all(before_plan)
  desk.send_all(["PLAN"])
  desk.send_all(after_plan)
  desk.set_clock(9, 1)
  desk
}

// ## Reports

const both_to_blue: List<Text> = [
  "TRANSFER ann number=1 from=red to=blue awaiting=red,blue",
  "TRANSFER bo number=2 from=red to=blue awaiting=red,blue",
]

test "a delay that's reported late still moves its passengers" {
  var desk = overdue_desk([each(shift_end, lunch)])
  if each(false, true) { desk.send_all(["DELAY z 15:05"]) }
  desk.send_all(["DELAY a 09:20"])
  expect desk.runs() == ["blue/1 09:20 ann bo"] and desk.late() == []
  expect desk.rows("TRANSFER") == both_to_blue
}

test "a late report about one passenger helps the others on that van too" {
  var desk = overdue_desk([shift_end])
  desk.send_all([each("BAGS ann 1 09:20", "REBOOK ann y")])
  expect desk.runs() == ["blue/1 09:20 ann bo"] and desk.late() == []
  expect desk.rows("TRANSFER") == both_to_blue
}

test "the others are helped even if that passenger's bags take them off the run" {
  var desk = overdue_desk([shift_end])
  desk.send_all(["BAGS ann 6 09:20"])
  expect desk.runs() == ["blue/1 09:20 ann bo"] and desk.late() == []
  expect desk.rows("TRANSFER") == both_to_blue
}

test "a rebooking to their own flight changes nothing, though their run is overdue" {
  var desk = overdue_desk([shift_end])
  board = desk.rows("")
  desk.send_all(["REBOOK ann a"])
  expect desk.rows("") == board
}

test "a report that's about other people moves nobody" {
  var desk = overdue_desk([shift_end])
  desk.send_all(["DELAY z 15:05"])
  expect desk.runs() == ["red/1 47:59 ann bo"] and desk.late() == ["ann", "bo"]
  expect desk.rows("TRANSFER") == []
}

test "a delay fits if its passengers can wait for the end of the period" {
  var desk = overdue_desk([lunch])
  desk.send_all(["DELAY a 10:30"])
  expect desk.runs() == ["red/1 10:45 ann bo"] and desk.late() == []
  expect desk.rows("TRANSFER") == []
}

test "a delay fits if someone has boarded, so that the run can cut into the period" {
  var desk = overdue_desk([shift_end])
  desk.send_all(["BOARD ann red/1", "DELAY a 09:20"])
  expect desk.runs() == ["red/1 09:20 ann bo"] and desk.rows("TRANSFER") == []
}

test "with no other van, a delay's passengers keep their run" {
  var desk = overdue_desk([shift_end], [])
  desk.send_all(["DELAY a 09:20"])
  expect desk.runs() == ["red/1 47:59 ann bo"] and desk.late() == ["ann", "bo"]
}

test "on a van with no time off, a delay fits if its passengers are no later than they were" {
  var desk = overdue_desk([], ["BACK red 11:00", add_blue])
  if each(false, true) { desk.send_all(["OFF blue 15:00 16:00"]) }
  desk.send_all(["DELAY a 09:05"])
  expect desk.runs() == ["red/1 11:00 ann bo"] and desk.late() == ["ann", "bo"]
  expect desk.rows("TRANSFER") == []
}

test "any time off counts, even a period that has passed" {
  var desk = overdue_desk(["OFF red 07:00 08:00"], ["BACK red 11:00", add_blue])
  desk.send_all(["DELAY a 09:05"])
  expect desk.runs() == ["blue/1 09:05 ann bo"] and desk.rows("TRANSFER") == both_to_blue
}

test "a report helps those who are late on its passengers' van, and on no other" {
  var desk = overdue_desk(
    [shift_end, "VAN green 0 6 1 60", "OFF green 10:00 47:59", "DELEGATE cy a 1 wheelchair"],
    ["VAN blue 7 9 1 60"],
  )
  desk.send_all(["REBOOK ann y"])
  expect desk.runs() == ["green/1 47:59 cy", "blue/1 09:20 ann bo"]
}

test "a delay's passenger gets a free place, if it's the repair that makes them late" {
  var desk = planned_desk(
    ["red 3 9 0 60", "blue 2 9 0 90", "green 2 9 1 60"],
    ["f1 09:20 ann bo cy di", "f2 10:00 ed", "f3 09:40 flo", "f4 11:10 gus hal"],
  )
  desk.send_all(["DELAY f4 10:20"])
  desk.set_clock(10, 2)
  desk.send_all(["DELAY f2 11:00", "OFF red 09:40 09:50"])
  desk.set_clock(10, 41)
  desk.send_all(["DELAY f1 11:00"])
  expect desk.runs().has("blue/1 11:00 bo di") and desk.runs().has("green/1 11:00 ann ed")
}

// ## Boardings

test "a boarding sends an overdue run off at once, whatever was reported just before" {
  var desk = overdue_desk([each(shift_end, lunch)])
  if each(false, true) { desk.send_all(["DELAY z 15:05"]) }
  desk.send_all(["BOARD ann red/1"])
  expect desk.runs() == ["red/1 09:01 ann bo"] and desk.late() == []
}

test "a run that the clock pushes past the end of a shift comes back when someone boards" {
  var desk = example_desk()
  desk.send_all(["OFF red 10:40 47:59"])
  desk.set_clock(9, 11)
  desk.send_all(["OFF red 10:40 47:59"])
  expect desk.runs() == ["red/1 09:10 ann bo"]
  desk.send_all(["FLIGHT f3 15:00", "DELAY f3 15:05"])
  expect desk.runs() == ["red/1 47:59 ann bo"]
  desk.send_all(["BOARD bo red/1"])
  expect desk.runs() == ["red/1 09:11 ann bo"] and desk.late() == []
}

test "the van's later runs come back too" {
  var desk = overdue_desk([lunch, "FLIGHT w 10:45", "DELEGATE cy w 1 seat"])
  expect desk.runs() == ["red/1 09:00 ann bo", "red/2 10:45 cy"]
  desk.send_all(["DELAY z 15:05", "BOARD ann red/1"])
  expect desk.runs() == ["red/1 09:01 ann bo", "red/2 10:45 cy"] and desk.rows("TRANSFER") == []
}

test "the run that a boarding brings before a period may be a later one" {
  var desk = overdue_desk(["OFF red 12:00 13:00", "FLIGHT w 10:45", "DELEGATE cy w 6 seat"], [])
  desk.send_all(["BACK red 10:01"])
  expect desk.runs() == ["red/1 10:01 ann bo", "red/2 13:00 cy"]
  desk.send_all(["BOARD ann red/1"])
  expect desk.runs() == ["red/1 09:01 ann bo", "red/2 10:45 cy"]
}

test "a boarding leaves a run after a period, if nobody is late there" {
  var desk = overdue_desk([lunch, "DAY 2035-05-14 +02:00 105"])
  desk.send_all(["DELAY z 15:05", "BOARD ann red/1"])
  expect desk.runs() == ["red/1 10:45 ann bo"] and desk.late() == []
}

test "a boarding that brings no run past a period changes the times as little as it can" {
  var desk = overdue_desk(["OFF red 15:00 16:00"], ["BACK red 11:00"])
  desk.send_all(["BOARD ann red/1"])
  expect desk.runs() == ["red/1 09:30 ann bo"]
}
