// Correcting a van that has passengers, or has carried some.
import ./desk { Desk, desk_after, pair, planned_desk }

// Ann and Bo are on red/1 at 09:10, Cy is on red/2 at 10:40, and blue is free.
fn two_run_desk() -> Desk {
  desk_after([
    "DAY 2035-05-14 +02:00 30",
    "VAN red 4 6 1 90",
    "FLIGHT a 09:00",
    "FLIGHT b 09:10",
    "FLIGHT c 10:40",
    "DELEGATE ann a 1 wheelchair",
    "DELEGATE bo b 2 seat",
    "DELEGATE cy c 1 seat",
    "PLAN",
    "VAN blue 7 9 0 90",
  ])
}

test "only the coordinator may correct a van" {
  var desk = two_run_desk()
  board = desk.rows("")
  expect desk.send_as(each(:greeter, :driver("red")), "VAN red 8 10 2 60") == "ERR forbidden"
  expect desk.rows("") == board
}

test "more room and a shorter trip change only the van's row" {
  var desk = two_run_desk()
  board = desk.rows("")
  desk.send_all(["VAN red 8 10 2 60"])
  expect desk.rows("") == ["VAN red seats=8 bags=10 wheelchairs=2 round-trip=60"] + board[1..]
}

test "more room or a shorter trip doesn't move someone who is late, until PLAN" {
  var desk = planned_desk(["red 1 9 0 60"], ["f1 09:00 ann bo"])
  desk.send_all(["VAN red 2 9 0 50"])
  expect desk.runs() == ["red/1 09:00 ann", "red/2 09:50 bo"] and desk.late() == ["bo"]
  desk.send_all(["PLAN"])
  expect desk.runs() == ["red/1 09:00 ann bo"]
}

test "a repeated correction changes nothing, not even the time of an overdue run" {
  var desk = two_run_desk()
  board = desk.rows("")
  desk.set_clock(9, 20)
  desk.send_all(["VAN red 4 6 1 90"])
  expect desk.rows("") == board
}

// ## The round trip

test "a longer trip that fits only holds the next run" {
  var desk = two_run_desk()
  desk.send_all(["VAN red 4 6 1 110"])
  expect desk.runs() == ["red/1 09:10 ann bo", "red/2 11:00 cy"]
  expect desk.rows("TRANSFER") == [] and desk.late() == []
}

test "a longer trip that doesn't fit moves whoever it would make late" {
  var desk = two_run_desk()
  desk.send_all(["VAN red 4 6 1 150"])
  expect desk.runs() == ["red/1 09:10 ann bo", "blue/1 10:40 cy"] and desk.late() == []
  expect desk.rows("TRANSFER") == ["TRANSFER cy number=1 from=red to=blue awaiting=red,blue"]
}

test "a van keeps its time off, and a longer trip keeps clear of it" {
  var desk = two_run_desk()
  desk.send_all(["OFF red 12:15 13:00", "VAN red 4 6 1 100"])
  expect desk.rows("VAN red")
    == ["VAN red seats=4 bags=6 wheelchairs=1 round-trip=100 off=12:15-13:00"]
  expect desk.runs() == ["red/1 09:10 ann bo", "blue/1 10:40 cy"]
}

// ## Runs that have left

test "the back time stays, and the next departure uses the new round trip" {
  var desk = two_run_desk()
  desk.set_clock(9, 10)
  desk.send_all(["BOARD ann red/1", "BOARD bo red/1", "DEPART red/1", "VAN red 6 8 1 60"])
  expect desk.rows("VAN red") == ["VAN red seats=6 bags=8 wheelchairs=1 round-trip=60 back=10:40"]
  expect desk.rows("RUN") == [
    "RUN red/1 left=09:10 seats=1 bags=3 wheelchairs=1",
    "RUN red/2 leaves=10:40 seats=1 bags=1 wheelchairs=0",
  ]

  desk.set_clock(10, 40)
  desk.send_all(["BOARD cy red/2", "DEPART red/2"])
  expect desk.rows("VAN red")[0].ends_with(" back=11:40")
}

test "a run that has left stays as it was, though no van could carry it now" {
  var desk = two_run_desk()
  desk.set_clock(9, 10)
  desk.send_all(["BOARD ann red/1", "BOARD bo red/1", "DEPART red/1"])
  board = desk.rows("")
  desk.send_all(["VAN red 1 1 0 90", "PLAN"])
  expect desk.rows("")
    == ["VAN red seats=1 bags=1 wheelchairs=0 round-trip=90 back=10:40"] + board[1..]
}

// ## Less room

test "whoever no longer has room is transferred, and the rest keep their runs" {
  var desk = two_run_desk()
  desk.send_all(["VAN red 4 2 1 90"])
  expect desk.runs() == ["red/1 09:10 ann", "red/2 10:40 cy", "blue/1 09:10 bo"]
  expect desk.rows("TRANSFER") == ["TRANSFER bo number=1 from=red to=blue awaiting=red,blue"]

  board = desk.rows("")
  desk.send_all(["VAN red 4 2 1 90"])
  expect desk.rows("") == board
}

test "as few as possible are moved, and they're the last out if it's all the same" {
  var desk = planned_desk(["red 4 7 0 90"], ["f1 09:10 ann", "f2 09:00 bo:4 cy di"])
  desk.send_all(["VAN blue 4 7 0 90", "VAN red 4 4 0 90"])
  expect desk.runs() == ["red/1 09:10 ann cy di", "blue/1 09:00 bo"]
  desk.send_all(["VAN red 2 4 0 90"])
  expect desk.runs() == ["red/1 09:10 cy di", "blue/1 09:10 ann bo"]
}

test "someone whom no other van could carry keeps their place" {
  var desk = planned_desk(["red 4 6 0 90"], ["f1 09:00 ann bo cy:4"])
  desk.send_all(["VAN blue 4 3 0 90", "VAN red 4 4 0 90"])
  expect desk.runs() == ["red/1 09:00 cy", "blue/1 09:00 ann bo"]
}

test "with no other van, whoever has no room gets a later run and no transfer" {
  var desk = planned_desk(["red 2 6 0 90"], ["f1 09:00 ann bo"])
  desk.send_all(["VAN red 1 6 0 90"])
  expect desk.runs() == ["red/1 09:00 ann", "red/2 10:30 bo"] and desk.late() == ["bo"]
  expect desk.rows("TRANSFER") == []
}

test "a boarded passenger stays, and someone else makes room" {
  var desk = planned_desk(["red 2 6 0 90"], ["f1 09:00 ann bo:3"])
  desk.set_clock(9, 0)
  desk.send_all(["VAN blue 4 6 0 90", "BOARD bo red/1", "VAN red 1 6 0 90"])
  expect desk.runs() == ["red/1 09:00 bo", "blue/1 09:00 ann"]
}

test "a correction is refused until some van could carry each of its passengers" {
  var desk = two_run_desk()
  board = desk.rows("")
  expect desk.send("VAN red 4 6 0 60") == "ERR in_use"
  expect desk.rows("") == board

  desk.send_all(["VAN green 0 1 1 90", "VAN red 4 6 0 60"])
  expect desk.runs() == ["red/1 09:10 bo", "red/2 10:40 cy", "green/1 09:00 ann"]
}

test "a correction is refused if it has no room for those who have boarded" {
  var desk = two_run_desk()
  desk.set_clock(9, 10)
  desk.send_all(["VAN green 4 6 1 90", "BOARD ann red/1", "BOARD bo red/1"])
  board = desk.rows("")
  expect desk.send(each("VAN red 0 6 1 60", "VAN red 4 2 1 60", "VAN red 4 6 0 60")) == "ERR in_use"
  expect desk.rows("") == board
}

test "a van that was added by mistake can be emptied, but it stays, and so does its transfer" {
  var desk = desk_after(pair.filter(line => not line.starts_with("VAN blue")))
  desk.send_all(["VAN rde 4 6 2 90", "DELAY b 09:45"])
  expect desk.runs() == ["red/1 09:10 ann", "rde/1 09:45 bo"]

  desk.send_all(["VAN rde 0 0 0 90"])
  expect desk.runs() == ["red/1 09:45 ann bo"] and desk.late() == ["ann"]
  expect desk.rows("VAN rde") == ["VAN rde seats=0 bags=0 wheelchairs=0 round-trip=90"]
  expect desk.rows("TRANSFER") == ["TRANSFER bo number=2 from=rde to=red awaiting=red,rde"]

  expect desk.send_as(:driver("red"), "ACK bo 2") == "OK"
  expect desk.rows("TRANSFER") == ["TRANSFER bo number=2 from=rde to=red awaiting=rde"]
}

// ## Those who had no run

test "someone whom the van can now carry gets a run" {
  var desk = two_run_desk()
  desk.send_all(["DELEGATE di c 12 seat"])
  expect desk.rows("DELEGATE di") == ["DELEGATE di run=none flight=c ready=10:40 bags=12"]
  desk.send_all(["VAN red 4 13 1 90"])
  expect desk.runs() == ["red/1 09:10 ann bo", "red/2 10:40 cy di"] and desk.rows("TRANSFER") == []
}

test "nobody is moved or made late for them, if the correction fits" {
  var desk = planned_desk(["red 1 6 0 90"], ["f1 09:00 ann:9", "f2 09:50 bo"])
  desk.send_all(["VAN blue 4 6 0 90", "VAN red 1 9 0 90"])
  expect desk.runs() == ["red/1 09:50 bo", "red/2 11:20 ann"] and desk.late() == ["ann"]
  expect desk.rows("TRANSFER") == []

  // Ann's run stays as near 11:20 as her waiting limit allows.
  desk.send_all(["PLAN"])
  expect desk.runs() == ["red/2 09:30 ann", "blue/1 09:50 bo"]
}

test "a cancellation ends their wait, as PLAN does" {
  var desk = planned_desk(["red 1 6 0 90"], ["f1 09:00 ann:9", "f2 09:50 bo", "f3 15:00 cy"])
  desk.send_all(["VAN blue 4 6 0 90", "VAN red 1 9 0 90"])
  expect desk.late() == ["ann"]
  desk.send_all(["CANCEL cy"])
  expect desk.runs() == ["red/3 09:30 ann", "blue/1 09:50 bo"]
}

test "they may hold a run within the waiting limit" {
  var desk = planned_desk(["red 1 6 0 60"], ["f1 09:00 ann:9", "f2 09:30 bo"])
  desk.send_all(["VAN blue 4 6 0 60", "VAN red 1 9 0 60"])
  expect desk.runs() == ["red/2 09:00 ann", "red/1 10:00 bo"] and desk.late() == []
}
