// Who is offered the place that a CANCEL frees.
import ./desk { Desk, planned_desk }

test "a freed place goes to someone who is late on that van" {
  var desk = planned_desk(["red 4 6 1 90", "blue 7 9 0 90"], ["a 09:00 ann:w bo:w cy"])
  expect desk.runs() == ["red/1 09:00 ann cy", "red/2 10:30 bo"] and desk.late() == ["bo"]
  desk.send_all(["CANCEL ann"])
  expect desk.runs() == ["red/1 09:00 bo cy"] and desk.late() == []
  expect desk.rows("TRANSFER") == []
}

test "a freed place goes to someone who is late on another van" {
  var desk = planned_desk(["red 2 6 0 90"], ["a 09:00 ann bo"])
  desk.send_all(["VAN blue 1 6 0 90", "DELEGATE cy a 1 seat", "DELEGATE di a 1 seat"])
  expect desk.runs() == ["red/1 09:00 ann bo", "red/2 10:30 di", "blue/1 09:00 cy"]
  desk.send_all(["CANCEL cy"])
  expect desk.runs() == ["red/1 09:00 ann bo", "blue/2 09:00 di"] and desk.late() == []
  expect desk.rows("TRANSFER") == ["TRANSFER di number=1 from=red to=blue awaiting=red,blue"]
}

// Bo is late on red/2, though blue is idle. Cy has a run in the afternoon, and Di has none.
fn desk_with_idle_van() -> Desk {
  var desk = planned_desk(["red 1 6 0 90"], ["a 09:00 ann bo", "b 15:00 cy di:w"])
  desk.send_all(["VAN blue 1 6 0 90"])
  desk
}

test "a cancellation helps whoever is late, even with a place that it didn't free" {
  var desk = desk_with_idle_van()
  desk.send_all(["CANCEL cy"])
  expect desk.runs() == ["red/1 09:00 ann", "blue/1 09:00 bo"]
}

test "canceling someone who has no run moves nobody" {
  var desk = desk_with_idle_van()
  desk.send_all(["CANCEL di"])
  expect desk.runs() == ["red/1 09:00 ann", "red/2 10:30 bo", "red/3 15:00 cy"]
}

test "a place that another command frees isn't offered" {
  var desk = planned_desk(["red 2 6 0 90"], ["a 09:00 ann:4 bo:4"])
  desk.send_all(["BAGS ann 1 09:00"])
  expect desk.runs() == ["red/1 09:00 ann", "red/2 10:30 bo"]
}

test "if nobody is late, everyone keeps their run, though one would now do" {
  var desk = planned_desk(["red 2 6 0 90", "blue 2 6 0 90"], ["a 09:00 ann bo cy"])
  desk.send_all(["CANCEL ann"])
  expect desk.runs() == ["red/1 09:00 bo", "blue/1 09:00 cy"]
}

test "a cancellation helps someone whom only the clock has made late" {
  var desk = planned_desk(["red 1 6 0 60"], ["a 09:00 ann", "b 15:00 bo"])
  desk.send_all(["VAN blue 1 6 0 60", "OFF red 10:00 12:00"])
  desk.set_clock(9, 1)
  expect desk.late() == []
  desk.send_all(["CANCEL bo"])
  expect desk.runs() == ["blue/1 09:01 ann"]
}
