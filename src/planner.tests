import ./desk { planned_desk }

const two_vans: List<Str> = ["red 4 9 0 90", "blue 4 9 0 90"]

test "a delay that fits within the waiting limit only holds the run" {
  var desk = planned_desk(two_vans, ["f1 09:00 ann bo", "f2 09:10 cy"])
  desk.send_all(["DELAY f2 09:30"])
  expect desk.runs() == ["red/1 09:30 ann bo cy"]
}

test "a minute more, and the one who was delayed is moved" {
  var desk = planned_desk(two_vans, ["f1 09:00 ann bo", "f2 09:10 cy"])
  desk.send_all(["DELAY f2 09:31"])
  expect desk.runs() == ["red/1 09:10 ann bo", "blue/1 09:31 cy"]
}

test "if most of a run is delayed, it's the others who move" {
  var desk = planned_desk(two_vans, ["f1 09:00 ann", "f2 09:10 bo cy di"])
  desk.send_all(["DELAY f2 09:40"])
  expect desk.runs() == ["red/1 09:40 bo cy di", "blue/1 09:00 ann"]
}

test "someone stays with their van if it can come back for them in time" {
  var desk = planned_desk(two_vans, ["f1 09:00 ann bo", "f2 09:10 cy"])
  desk.send_all(["DELAY f2 10:15"])
  expect desk.runs() == ["red/1 09:10 ann bo", "red/2 10:40 cy"]
}

test "a run that slips past the van's next one changes places with it" {
  var desk = planned_desk(two_vans, ["f1 09:00 ann bo", "f2 11:00 cy di"])
  desk.send_all(["DELAY f1 14:00"])
  expect desk.runs() == ["red/2 11:00 cy di", "red/3 14:00 ann bo"]
}

test "a delay holds the van's next run too, and moves someone only when that no longer fits" {
  var desk = planned_desk(two_vans, ["f1 09:00 ann bo cy", "f2 10:30 di"])
  desk.send_all(["DELAY f1 09:30"])
  expect desk.runs() == ["red/1 09:30 ann bo cy", "red/2 11:00 di"]
  desk.send_all(["DELAY f1 09:45"])
  expect desk.runs() == ["red/1 09:45 ann bo cy", "blue/1 10:30 di"]
}

test "a run goes a little sooner, if that saves a transfer" {
  var desk = planned_desk(two_vans, ["f1 09:00 ann bo", "f2 09:10 cy"])
  desk.send_all(["DELAY f2 10:01"])
  expect desk.runs() == ["red/1 09:01 ann bo", "red/2 10:31 cy"]
}

test "two runs of one van are merged, if that saves a transfer" {
  var desk = planned_desk(two_vans, ["f1 09:00 ann bo cy", "f2 10:30 di"])
  desk.send_all(["DELAY f1 10:15"])
  expect desk.runs() == ["red/1 10:30 ann bo cy di"]
}

test "a flight that comes early is met early" {
  var desk = planned_desk(two_vans, ["f1 09:00 ann"])
  desk.send_all(["DELAY f1 08:40"])
  expect desk.runs() == ["red/1 09:00 ann"]
  desk.send_all(["DELAY f1 08:00"])
  expect desk.runs() == ["red/1 08:30 ann"]
}

test "a run isn't brought forward for someone who is as late either way" {
  var desk = planned_desk(["red 4 6 1 90"], ["a 09:25 ann", "b 11:00 bo:4", "c 13:00 cy:4"])
  if each(false, true) { desk.send_all(["OFF red 01:00 01:10"]) }
  desk.send_all(["DELAY a 09:00", "DELAY c 11:10"])
  expect desk.runs() == ["red/1 09:25 ann", "red/2 11:00 bo", "red/3 12:30 cy"]
  expect desk.late() == ["cy"]
}

test "a run isn't hurried for a later one that's late anyway" {
  var desk = planned_desk(["red 1 9 0 60"], ["f1 09:00 ann", "f2 10:30 bo cy"])
  desk.send_all(["BACK red 09:20", "BACK red 08:00"])
  expect desk.runs() == ["red/1 09:20 ann", "red/2 10:30 bo", "red/3 11:30 cy"]
}

test "a run is brought forward by just as much as makes someone less late" {
  var desk = planned_desk(["red 4 6 1 90"], ["a 09:25 ann", "b 10:45 bo:4", "c 13:00 cy:4"])
  if each(false, true) { desk.send_all(["OFF red 01:00 01:10"]) }
  desk.send_all(["DELAY a 09:00"])
  expect desk.runs() == ["red/1 09:25 ann", "red/2 10:55 bo", "red/3 13:00 cy"]
  desk.send_all(["DELAY c 11:10"])
  expect desk.runs() == ["red/1 09:15 ann", "red/2 10:45 bo", "red/3 12:15 cy"]
}

test "someone who was late already is moved only when the coordinator asks" {
  var desk = planned_desk(["red 1 9 0 60"], ["f1 09:00 ann bo", "f2 15:00 cy"])
  desk.send_all(["VAN blue 1 9 0 60", "DELAY f2 15:10"])
  expect desk.runs() == ["red/1 09:00 ann", "red/2 10:00 bo", "red/3 15:10 cy"]
  desk.send_all(["PLAN"])
  expect desk.runs() == ["red/1 09:00 ann", "red/3 15:10 cy", "blue/1 09:00 bo"]
}

test "a delay that leaves someone no later than they were moves nobody, though a van is free" {
  var desk = planned_desk(["red 1 9 0 60"], ["f1 09:00 ann", "f2 09:05 bo"])
  desk.send_all(["VAN blue 1 9 0 60", each("DELAY f2 09:05", "DELAY f2 09:10", "DELAY f1 08:50")])
  expect desk.rows("DELEGATE bo") is [row] and row.contains("run=red/2") and row.ends_with(" late")
  expect desk.rows("TRANSFER") == []
}

test "a delay that leaves them a minute later moves them" {
  var desk = planned_desk(["red 1 9 0 60"], ["f1 09:00 ann", "f2 09:05 bo"])
  desk.send_all(["VAN blue 1 9 0 60", "DELAY f2 09:04"])
  expect desk.runs() == ["red/1 09:00 ann", "blue/1 09:04 bo"]
}

test "the accessible van is freed for a delayed wheelchair user" {
  var desk = planned_desk(["red 4 9 1 90", "blue 4 9 0 90"], ["f1 09:00 ann:w", "f2 09:00 bo"])
  desk.send_all(["BAGS bo 1 12:00"])
  expect desk.runs() == ["red/1 09:00 ann", "red/2 12:00 bo"]

  desk.send_all(["DELAY f1 12:40"])
  expect desk.runs() == ["red/1 12:40 ann", "blue/1 12:00 bo"]
}

test "room is made for a wheelchair user in another accessible van" {
  var desk = planned_desk(["red 0 9 1 90", "blue 4 9 1 90"], ["f1 09:00 ann:w", "f2 09:40 bo"])
  desk.send_all(["VAN green 4 9 0 90", "BACK red 09:40"])
  expect desk.runs() == ["blue/1 09:30 ann", "green/1 09:40 bo"]
}

test "room is made for a wheelchair user on the first run after a van's time off" {
  var desk = planned_desk(["red 0 9 1 90", "blue 1 1 1 90"], ["f1 09:00 ann:w", "f2 12:00 bo"])
  desk.send_all(["VAN green 4 9 0 90", "OFF blue 08:00 12:00"])
  expect desk.runs() == ["red/1 09:00 ann", "blue/1 12:00 bo"]
  desk.send_all(["OFF red 08:00 47:59"])
  expect desk.runs() == ["blue/1 12:00 ann", "green/1 12:00 bo"]
}

test "someone isn't left late when mending another van has made room for them" {
  var desk = planned_desk(
    ["red 4 9 1 90", "blue 3 9 0 60"],
    ["f1 09:30 cy:w", "f2 10:30 ann bo flo", "f3 10:30 di ed"],
  )
  desk.send_all(["BACK blue 11:00", "DELAY f1 10:10", "DELAY f3 11:10"])
  expect desk.runs() == ["red/2 10:40 ann bo cy flo", "blue/1 11:10 di ed"]
}

test "someone isn't left late when mending another van has held their run" {
  var desk = planned_desk(
    ["red 3 9 0 30", "blue 1 9 0 90", "green 1 9 1 90"],
    ["f1 09:40 ann", "f2 09:40 bo", "f3 09:50 cy di ed"],
  )
  desk.send_all(["DELAY f2 10:10", "BACK green 11:00"])
  expect desk.runs() == ["red/2 09:50 ann ed", "red/1 10:20 bo cy", "blue/1 09:50 di"]
}

test "one free seat is used, though several people are late and the rest can't be helped" {
  var desk = planned_desk(
    ["red 4 9 1 60", "blue 2 9 1 90"],
    ["f1 09:20 cy ed flo", "f2 09:30 di gus", "f3 10:30 ann hal ida", "f4 10:40 bo"],
  )
  desk.send_all(["BACK red 10:10"])
  expect desk.runs().has("blue/1 09:30 cy gus")
}

test "someone keeps their van if their run still suits them once the others have moved" {
  var desk = planned_desk(
    ["red 2 9 0 60", "blue 4 9 1 60"],
    ["f1 09:10 ed", "f2 10:30 gus", "f3 11:00 bo di:w", "f4 11:10 ann cy flo"],
  )
  expect desk.runs().has("red/2 11:30 ann cy")
  desk.send_all(["BACK red 11:40"])
  expect desk.runs()
    == ["red/2 11:40 ann cy", "blue/2 09:10 ed", "blue/3 10:30 gus", "blue/1 11:30 bo di flo"]
}
