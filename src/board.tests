import ./desk { desk_after, example_desk, pair, planned_desk }

test "a delegate is expected when their flight is, until they're canceled" {
  var desk = desk_after(["FLIGHT BA117 25:05", "DELEGATE Ann ba117 2 wheelchair"])
  expect desk.rows("") == [
    "DELEGATE ann run=none flight=ba117 ready=25:05 bags=2 wheelchair",
    "FLIGHT ba117 due=25:05",
  ]
  expect desk.rows("", :driver("red")) == []

  desk.send_all(["CANCEL ann"])
  expect desk.rows("DELEGATE") == []
}

test "a rejected entry is told why" {
  var desk = desk_after(["FLIGHT ba1 09:00", "DELEGATE ann ba1 1 seat"])
  for (line, rejection) in [
    ("FLIGHT BA1 10:00", "exists"),
    ("DELEGATE ANN ba1 1 seat", "exists"),
    ("DELEGATE bo ba2 1 seat", "missing"),
    ("CANCEL bo", "missing"),
    ("PLAN", "no_day"),
  ] {
    expect (line, desk.send(line)) == (line, "ERR {rejection}")
  }
}

test "a board holds 50 vans, 1,000 flights and 1,000 delegates" {
  var desk = desk_after([])
  for van in 0..50 { desk.send_all(["VAN v{van} 4 6 1 90"]) }

  for at in 0..1_000 {
    desk.send_all(["FLIGHT f{at} 09:00", "DELEGATE d{at} f{at} 1 seat"])
  }

  for line in ["VAN extra 4 6 1 90", "FLIGHT extra 09:00", "DELEGATE extra f0 1 seat"] {
    expect (line, desk.send(line)) == (line, "ERR full")
  }

  desk.send_all(["VAN v0 7 9 0 60", "CANCEL d0", "DELEGATE extra f0 1 seat"])
}

// ## Planning

test "delegates share a run as far as the waiting limit and the van allow" {
  desk = planned_desk(
    ["red 3 4 0 60", "blue 3 4 0 60"],
    ["f1 09:00 ann bo", "f2 09:30 cy di", "f3 12:00 ed:4 flo"],
  )
  expect desk.runs()
    == ["red/1 09:30 ann bo cy", "red/2 12:00 ed", "blue/1 09:30 di", "blue/2 12:00 flo"]
}

test "a wheelchair user gets the accessible van, and no seat" {
  desk = planned_desk(["red 1 9 1 60", "blue 2 9 0 60"], ["f1 09:00 ann bo cy di:w"])
  expect desk.runs() == ["red/1 09:00 ann di", "blue/1 09:00 bo cy"]
}

test "whoever has to wait for a round trip is marked as late" {
  desk = planned_desk(["red 1 9 0 60"], ["f1 09:00 ann bo"])
  expect desk.rows("", :driver("red")) == [
    "VAN red seats=1 bags=9 wheelchairs=0 round-trip=60",
    "RUN red/1 leaves=09:00 seats=1 bags=1 wheelchairs=0",
    "DELEGATE ann run=red/1 flight=f1 ready=09:00 bags=1",
    "RUN red/2 leaves=10:00 seats=1 bags=1 wheelchairs=0",
    "DELEGATE bo run=red/2 flight=f1 ready=09:00 bags=1 late",
  ]
}

test "someone whom no van can carry has no run, until such a van is added" {
  var desk = planned_desk(["red 4 9 0 60"], ["f1 09:00 ann:w"])
  expect desk.rows("DELEGATE") == ["DELEGATE ann run=none flight=f1 ready=09:00 bags=1 wheelchair"]
  desk.send_all(["VAN blue 0 9 1 60"])
  expect desk.runs() == ["blue/1 09:00 ann"]
}

test "a late entry and a cancellation leave the other runs as they were" {
  var desk = planned_desk(["red 4 9 0 60"], ["f1 09:00 ann", "f2 09:20 bo", "f3 12:00 cy"])
  desk.send_all(["DELEGATE di f1 1 seat", "CANCEL bo", "CANCEL cy"])
  expect desk.runs() == ["red/1 09:20 ann di"]
}

test "no run is planned in the past, by the airport's clock" {
  var desk = desk_after(["DAY 1970-01-01 +09:30 30", "VAN red 4 9 0 60", "FLIGHT f1 09:10"])
  desk.send_all(["DELEGATE ann f1 1 seat", "PLAN"])
  expect desk.runs() == ["red/1 09:30 ann"]
}

// ## Correcting the day

test "a mistyped year can be corrected" {
  var desk = example_desk("1955-05-14")
  expect desk.late() == ["ann", "bo"]
  desk.send_all(["DAY 2035-05-14 +02:00 30"])
  expect desk.runs() == ["red/1 09:10 ann bo"] and desk.late() == []
  expect desk.rows("TRANSFER") == []
}

test "a boarding is refused under a mistyped year, so that it can still be corrected" {
  var desk = example_desk("1960-05-14")
  board = desk.rows("")
  expect desk.send_as(each(:greeter, :driver("red")), "BOARD ann red/1") == "ERR over"
  expect desk.rows("") == board

  desk.send_all(["DAY 2035-05-14 +02:00 30"])
  expect desk.runs() == ["red/1 09:10 ann bo"] and desk.late() == []
}

test "from 72:00 nobody else can board, but whoever has can leave" {
  var desk = example_desk()
  desk.set_clock(71, 59)
  desk.now += 59s
  desk.send_all(["BOARD ann red/1"])
  desk.set_clock(72, 0)
  expect desk.send("BOARD bo red/1") == "ERR over"
  desk.send_all(["BOARD ann red/1", "DEPART red/1"])
  expect desk.send("DAY 1970-01-04 +00:00 30") == "ERR boarded"
}

test "a boarding after 72:00 is told any other reason first" {
  var desk = planned_desk(["red 4 9 0 60"], ["f1 09:00 ann", "f2 12:00 bo cy"])
  desk.send_all(["BOARD ann red/1"])
  desk.set_clock(72, 0)
  expect desk.send("BOARD ann red/2") == "ERR boarded"
  expect desk.send("BOARD bo red/1") == "ERR wrong_run"
  expect desk.send("BOARD bo red/2") == "ERR not_next"
  expect desk.send("BOARD di red/1") == "ERR missing"
}

test "a date that was too late can be corrected, so that people can board" {
  var desk = example_desk("1971-01-01")
  desk.now += 9h + 20m  // It's still 1970.
  expect desk.send("BOARD ann red/1") == "ERR early"
  desk.send_all(["DAY 1970-01-01 +00:00 30"])
  expect desk.runs() == ["red/1 09:20 ann bo"]
  desk.send_all(["BOARD ann red/1"])
}

test "a shorter waiting limit is repaired for" {
  var desk = example_desk()
  desk.send_all(["DAY 1970-01-01 +00:00 5"])
  expect desk.runs() == ["red/1 09:05 ann", "blue/1 09:10 bo"]
  expect desk.rows("TRANSFER") == ["TRANSFER bo number=1 from=red to=blue awaiting=red,blue"]

  board = desk.rows("")
  desk.send_all(["DAY 1970-01-01 +00:00 5"])
  expect desk.rows("") == board
}

test "once anyone has boarded, only the waiting limit can be changed" {
  var desk = example_desk()
  desk.set_clock(9, 0)
  desk.send_all(["BOARD ann red/1"])
  board = desk.rows("")
  expect desk.send(each("DAY 1970-01-02 +00:00 45", "DAY 1970-01-01 +00:01 45")) == "ERR boarded"
  expect desk.rows("") == board and desk.board.day?.wait_limit == 30

  desk.send_all(["DAY 1970-01-01 +00:00 45", "DELAY lh400 09:45"])
  expect desk.runs() == ["red/1 09:45 ann bo"] and desk.late() == []

  desk.send_all(["DEPART red/1"])
  expect desk.send("DAY 1970-01-02 +00:00 45") == "ERR boarded"
}

test "another date and offset for the same moment don't move the start of the day" {
  var desk = desk_after(["DAY 1970-01-01 +12:00 30", "VAN red 4 9 0 60", "FLIGHT f1 13:00"])
  desk.send_all(["DELEGATE ann f1 1 seat", "PLAN", "BOARD ann red/1", "DAY 1969-12-31 -12:00 45"])
}

test "a changed day helps whoever was late already, and a repeated one doesn't" {
  var desk = planned_desk(["red 1 9 0 60"], ["f1 09:00 ann bo"])
  desk.send_all(["VAN blue 1 9 0 60"])
  desk.set_clock(9, 5)
  desk.send_all(["DAY 1970-01-01 +00:00 30"])
  expect desk.runs() == ["red/1 09:00 ann", "red/2 10:00 bo"]

  desk.send_all([each("DAY 1970-01-01 +00:00 31", "DAY 1970-01-01 +00:00 29")])
  expect desk.runs() == ["red/1 09:05 ann", "blue/1 09:05 bo"]
}

test "runs keep their times under a new limit, but go as soon as they can under a new clock" {
  var desk = planned_desk(["red 4 9 0 60"], ["f1 09:00 ann", "f2 12:00 bo"])
  desk.send_all(["BACK red 09:25", "BACK red 09:05", "BAGS bo 1 12:20", "BAGS bo 1 12:10"])
  desk.send_all(["DAY 1970-01-01 +00:00 45"])
  expect desk.runs() == ["red/1 09:25 ann", "red/2 12:20 bo"]

  entered = desk.rows("").filter(row => not row.starts_with("RUN"))
  desk.send_all(["DAY 1970-01-01 +01:00 45"])
  expect desk.runs() == ["red/1 09:05 ann", "red/2 12:10 bo"]
  expect desk.rows("").filter(row => not row.starts_with("RUN")) == entered
}

test "correcting the day before PLAN gives nobody a run" {
  var desk = desk_after(["DAY 1969-01-01 +00:00 30", "VAN red 4 9 0 60", "FLIGHT f1 09:00"])
  desk.send_all(["DELEGATE ann f1 1 seat", "DAY 1970-01-01 +00:00 20"])
  expect desk.runs() == []
  desk.send_all(["PLAN"])
  expect desk.runs() == ["red/1 09:00 ann"]
}

// ## Bags

test "a missing bag holds one delegate, whatever their flight then does" {
  var desk = planned_desk(["red 4 9 0 60"], ["f1 09:00 ann bo"])
  desk.send_all(["BAGS bo 0 09:20"])
  expect desk.runs() == ["red/1 09:20 ann bo"]
  desk.send_all(["BAGS bo 0 11:00", "DELAY f1 09:10"])
  expect desk.runs() == ["red/1 09:20 ann", "red/2 11:00 bo"]
}

test "someone whose bags no longer fit is moved, and nobody else is" {
  var desk = planned_desk(["red 4 4 0 60", "blue 4 4 0 60"], ["f1 09:00 ann:2 bo"])
  desk.send_all(["BAGS bo 2 09:00"])
  expect desk.runs() == ["red/1 09:00 ann bo"]
  desk.send_all(["BAGS bo 3 09:00"])
  expect desk.runs() == ["red/1 09:00 ann", "blue/1 09:00 bo"]
  expect desk.rows("TRANSFER") == ["TRANSFER bo number=1 from=red to=blue awaiting=red,blue"]
}

test "more bags than any van holds don't cost a delegate their run" {
  var desk = planned_desk(["red 4 4 0 60"], ["f1 09:00 ann"])
  expect desk.send("BAGS ann 5 09:00") == "ERR no_van"
  expect desk.runs() == ["red/1 09:00 ann"]
}

test "a refused BAGS doesn't hold the delegate either" {
  var desk = desk_after(pair)
  expect desk.send("BAGS ann 7 14:30") == "ERR no_van"
  expect desk.rows("DELEGATE ann")
    == ["DELEGATE ann run=red/1 flight=a ready=09:00 bags=1 wheelchair"]

  desk.send_all(["BAGS ann 1 14:30"])
  expect desk.runs() == ["red/1 09:10 bo", "red/2 14:30 ann"]
}

test "someone with no run may have any number of bags, and gets a run once a van could hold them" {
  var desk = desk_after(pair)
  desk.send_all(["DELEGATE cy a 12 seat"])
  expect desk.rows("DELEGATE cy") == ["DELEGATE cy run=none flight=a ready=09:00 bags=12"]
  desk.send_all(["BAGS cy 10 09:05"])
  expect desk.rows("DELEGATE cy") == ["DELEGATE cy run=none flight=a ready=09:05 bags=10"]
  desk.send_all(["BAGS cy 3 09:05"])
  expect desk.runs() == ["red/1 09:10 ann bo cy"] and desk.rows("TRANSFER") == []
}

// ## Rebooking

test "a rebooking that doesn't fit is a transfer, and only the new flight matters after it" {
  var desk = example_desk()
  desk.send_all(["FLIGHT lh402 09:45", "REBOOK Bo LH402"])
  expect desk.rows("DELEGATE bo")
    == ["DELEGATE bo run=blue/1 flight=lh402 ready=09:45 bags=2 pending"]
  expect desk.rows("TRANSFER") == ["TRANSFER bo number=1 from=red to=blue awaiting=red,blue"]

  board = desk.rows("")
  desk.send_all(["DELAY lh400 12:00"])
  expect desk.rows("") == board.map(row => row.replace("lh400 due=09:10", "lh400 due=12:00"))
  desk.send_all(["DELAY lh402 09:50"])
  expect desk.runs() == ["red/1 09:10 ann", "blue/1 09:50 bo"]
}

test "a rebooking keeps a delegate's bags, but not the wait for them" {
  var desk = example_desk()
  desk.send_all(["BAGS bo 3 09:28", "REBOOK bo lh400"])
  expect desk.rows("DELEGATE bo") == ["DELEGATE bo run=red/1 flight=lh400 ready=09:28 bags=3"]

  desk.send_all(["FLIGHT lh401 09:20", "REBOOK bo lh401"])
  expect desk.rows("DELEGATE bo") == ["DELEGATE bo run=red/1 flight=lh401 ready=09:20 bags=3"]
  expect desk.runs() == ["red/1 09:28 ann bo"] and desk.rows("TRANSFER") == []

  desk.send_all(["DELAY lh401 09:15"])
  expect desk.rows("DELEGATE bo")[0].contains(" ready=09:15 ")
}

test "a rebooking moves nobody else from that flight, and may be to an earlier one" {
  var desk = planned_desk(["red 4 9 1 60"], ["f1 12:00 ann:w bo", "f2 09:00"])
  desk.send_all(["REBOOK ann f2"])
  expect desk.rows("DELEGATE") == [
    "DELEGATE ann run=red/2 flight=f2 ready=09:00 bags=1 wheelchair",
    "DELEGATE bo run=red/1 flight=f1 ready=12:00 bags=1",
  ]
}

test "a rebooking that fits doesn't help someone who was late already" {
  var desk = planned_desk(["red 1 9 0 60"], ["f1 09:00 ann bo", "f2 09:10"])
  desk.send_all(["VAN blue 1 9 0 60", "REBOOK bo f2"])
  expect desk.runs() == ["red/1 09:00 ann", "red/2 10:00 bo"]
}

test "a rebooking before PLAN gives nobody a run" {
  var desk = desk_after(["DAY 1970-01-01 +00:00 30", "VAN red 4 9 0 60", "FLIGHT f1 09:00"])
  desk.send_all(["FLIGHT f2 10:00", "DELEGATE ann f1 1 seat", "REBOOK ann f2"])
  expect desk.rows("DELEGATE") == ["DELEGATE ann run=none flight=f2 ready=10:00 bags=1"]
}

test "a rebooking is refused for an unknown name or flight, and then for someone who has boarded" {
  var desk = example_desk()
  desk.set_clock(9, 0)
  desk.send_all(["BOARD ann red/1"])
  expect desk.send(each("REBOOK ann xx1", "REBOOK zed lh400")) == "ERR missing"
  expect desk.send(each("REBOOK ann lh400", "REBOOK ann ba117")) == "ERR boarded"
}

// ## Boarding

test "a boarded passenger stays, even when it would be less trouble to move them" {
  var desk = planned_desk(["red 4 9 0 90", "blue 4 9 0 90"], ["f1 09:00 ann", "f2 09:10 bo cy di"])
  desk.set_clock(9, 0)
  desk.send_all(["BOARD ann red/1", "DELAY f2 09:40", "DELAY f1 15:00"])
  expect desk.runs() == ["red/1 09:10 ann", "blue/1 09:40 bo cy di"]
  expect desk.rows("DELEGATE ann")
    == ["DELEGATE ann run=red/1 flight=f1 ready=09:00 bags=1 boarded"]
  expect desk.send(each("CANCEL ann", "BAGS ann 9 10:00", "BOARD ann blue/1")) == "ERR boarded"
  expect desk.send("BOARD ann red/1") == "OK"
}

test "someone who boards hours early waits in the van, until PLAN" {
  var desk = planned_desk(["red 4 6 1 90"], ["a 14:00 ann bo"])
  desk.set_clock(9, 0)
  desk.send_all(["BOARD ann red/1"])
  expect desk.rows("DELEGATE ann")
    == ["DELEGATE ann run=red/1 flight=a ready=09:00 bags=1 late boarded"]
  expect desk.runs() == ["red/1 14:00 ann bo"]

  desk.send_all(["PLAN"])
  expect desk.runs() == ["red/1 09:30 ann", "red/2 14:00 bo"] and desk.late() == []
}

test "a van with someone in it isn't sent on another run first" {
  var desk = planned_desk(["red 2 9 0 10"], ["f1 09:00 ann", "f2 09:30 bo"])
  desk.set_clock(9, 0)
  desk.send_all(["BOARD ann red/1", "DELEGATE cy f1 1 seat"])
  expect desk.runs() == ["red/1 09:30 ann cy", "red/2 09:40 bo"]
}

test "a delegate can board only their own run, when it's next, and on the day" {
  var desk = planned_desk(["red 4 9 0 60"], ["f1 09:00 ann", "f2 12:00 bo"])
  expect desk.send("BOARD ann red/2") == "ERR wrong_run"
  expect desk.send("BOARD bo red/2") == "ERR not_next"
  expect desk.send("BOARD cy red/1") == "ERR missing"
  expect desk.send_as(:driver("blue"), "BOARD ann red/1") == "ERR forbidden"
  desk.set_clock(0, -1)
  expect desk.send_as(:driver("red"), "BOARD ann red/1") == "ERR early"
}

// ## Round trips

test "whoever a run leaves behind gets another" {
  var desk = planned_desk(["red 4 9 0 60", "blue 4 9 0 60"], ["f1 09:00 ann bo", "f2 12:00 cy"])
  desk.set_clock(9, 5)
  expect desk.send("DEPART red/1") == "ERR empty"
  expect desk.send("DEPART red/2") == "ERR not_next"
  expect desk.send_as(:driver("blue"), "DEPART red/1") == "ERR forbidden"

  desk.send_all(["BOARD ann red/1", "DEPART red/1", "DEPART red/1"])
  expect desk.runs() == ["red/2 12:00 cy", "blue/1 09:05 bo"]
  expect desk.rows("RUN red/1") == ["RUN red/1 left=09:05 seats=1 bags=1 wheelchairs=0"]
  expect desk.rows("VAN red")[0].ends_with(" back=10:05")
  expect desk.rows("TRANSFER").size == 1
}

test "a van that's stuck in traffic holds its next run, and then loses it" {
  var desk = planned_desk(["red 4 9 0 60", "blue 4 9 0 60"], ["f1 09:00 ann", "f2 10:00 bo"])
  desk.set_clock(9, 0)
  desk.send_all(["BOARD ann red/1", "DEPART red/1", "BACK red 10:30"])
  expect desk.runs() == ["red/2 10:30 bo"]
  expect desk.send_as(:driver("blue"), "BACK red 10:31") == "ERR forbidden"
  expect desk.send_as(:driver("red"), "BACK red 10:31") == "OK"
  expect desk.runs() == ["blue/1 10:00 bo"]
}

test "a run that's overdue isn't broken up by a report about another" {
  var desk = planned_desk(["red 4 9 0 60", "blue 4 9 0 60"], ["f1 09:00 ann", "f2 15:00 bo"])
  desk.set_clock(11, 0)
  desk.send_all(["DELAY f2 15:10"])
  expect desk.runs() == ["red/1 11:00 ann", "red/2 15:10 bo"]
}

test "a van that leaves late loses its next run, if another can make it in time" {
  var desk = planned_desk(["red 4 9 0 60", "blue 4 9 0 60"], ["f1 09:00 ann", "f2 10:00 bo"])
  desk.set_clock(9, 50)
  desk.send_all(["BOARD ann red/1", "DEPART red/1"])
  expect desk.runs() == ["blue/1 10:00 bo"]
}

test "a van that leaves a little late only holds its next run" {
  var desk = planned_desk(["red 4 9 0 60", "blue 4 9 0 60"], ["f1 09:00 ann", "f2 10:00 bo"])
  desk.set_clock(9, 30)
  desk.send_all(["BOARD ann red/1", "DEPART red/1"])
  expect desk.runs() == ["red/2 10:30 bo"]
}

test "a late return is repaired for, whether it's reported beforehand or on arrival" {
  var desk =
    planned_desk(["red 4 9 0 60", "blue 4 9 0 60"], ["f1 09:00 ann", "f2 10:00 bo", "f3 11:00 cy"])
  desk.set_clock(9, 0)
  desk.send_all(["BOARD ann red/1", "DEPART red/1"])
  minute = each(44, 45)
  desk.set_clock(10, minute)
  desk.send_all(["BACK red 10:45"])
  expect desk.runs() == ["red/3 11:00 cy", "blue/1 10:{minute} bo"]
}

test "a van that's reported back sooner leaves sooner" {
  var desk = planned_desk(["red 1 6 0 60"], ["a 09:00 ann"])
  desk.send_all(["BACK red 11:00"])
  expect desk.runs() == ["red/1 11:00 ann"] and desk.late() == ["ann"]

  desk.send_all(["BACK red 09:00"])
  expect desk.rows("VAN red")[0].ends_with(" back=09:00")
  expect desk.runs() == ["red/1 09:30 ann"] and desk.late() == []
}

test "a boarding shows that the van is back" {
  var desk = planned_desk(["red 1 6 0 60"], ["a 09:00 ann"])
  desk.set_clock(9, 0)
  desk.send_all(["BACK red 11:00", "BOARD ann red/1"])
  expect desk.rows("VAN red")[0].ends_with(" back=09:00")
  expect desk.runs() == ["red/1 09:30 ann"] and desk.late() == []
}

test "a return doesn't help someone who was late on another van" {
  var desk = planned_desk(["red 1 6 0 60"], ["a 09:00 ann bo"])
  desk.send_all(["VAN blue 7 9 0 60", "BACK blue 08:00"])
  expect desk.runs() == ["red/1 09:00 ann", "red/2 10:00 bo"] and desk.late() == ["bo"]
  expect desk.rows("TRANSFER") == []
}

test "a departure doesn't help someone who was late on another van" {
  var desk = planned_desk(["red 1 6 0 60", "green 0 6 1 60"], ["a 09:00 ann bo cy:w"])
  desk.set_clock(9, 0)
  desk.send_all(["VAN blue 7 9 0 60", "BOARD cy green/1", "DEPART green/1"])
  expect desk.runs() == ["red/1 09:00 ann", "red/2 10:00 bo"] and desk.late() == ["bo"]
  expect desk.rows("TRANSFER") == []
}
