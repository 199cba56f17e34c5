import ./desk { desk_after }

test "a delegate is expected when their flight is, until they're canceled" {
  var desk = desk_after(["FLIGHT BA117 25:05", "DELEGATE Ann ba117 2 wheelchair"])
  expect desk.rows("")
    == ["FLIGHT ba117 due=25:05", "DELEGATE ann flight=ba117 ready=25:05 bags=2 wheelchair"]
  expect desk.rows("", :driver("red")) == []

  desk.send_all(["CANCEL ann"])
  expect desk.rows("DELEGATE") == []
}

test "a rejected entry is told why" {
  var desk = desk_after(["FLIGHT ba1 09:00", "DELEGATE ann ba1 1 seat"])
  for (line, rejection) in [
    ("", "unknown"),
    ("FLY ba1", "unknown"),
    ("FLIGHT ba2", "args"),
    ("FLIGHT ba2 48:00", "bad"),
    ("FLIGHT ba2 09:60", "bad"),
    ("FLIGHT ba2 9:00", "bad"),
    ("FLIGHT ba2 9:000", "bad"),
    ("FLIGHT ba2 -1:00", "bad"),
    ("FLIGHT BA1 10:00", "exists"),
    ("VAN red 8 1000 0 60", "bad"),
    ("VAN red 8 8 0 0", "bad"),
    ("DELEGATE ANN ba1 1 seat", "exists"),
    ("DELEGATE bo ba2 1 seat", "missing"),
    ("DELEGATE bo ba1 1 roof", "bad"),
    ("DELEGATE b/o ba1 1 seat", "bad"),
    ("CANCEL bo", "missing"),
  ] {
    expect (line, desk.send(line)) == (line, "ERR {rejection}")
  }
}
