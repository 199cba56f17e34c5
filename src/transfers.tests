import ./desk { Desk, planned_desk }

// Cy has just been moved from red to blue.
fn desk_with_transfer() -> Desk {
  vans: List<Str> = ["red 4 9 0 90", "blue 4 9 0 90", "green 4 9 0 90"]
  var desk = planned_desk(vans, ["f1 09:00 ann bo", "f2 09:10 cy"])
  desk.send_all(["DELAY f2 09:45"])
  desk
}

fn is_marked_pending(desk: Desk) -> Bool { desk.rows("DELEGATE cy")[0].ends_with(" pending") }

test "a transfer is pending until both drivers acknowledge it, in either order" {
  (first, second) = each(("red", "blue"), ("blue", "red"))
  var desk = desk_with_transfer()
  expect desk.rows("TRANSFER") == ["TRANSFER cy number=1 from=red to=blue awaiting=red,blue"]

  for _ in 0..2 { expect desk.send_as(:driver(first), "ACK cy 1") == "OK" }

  expect desk.rows("TRANSFER") == ["TRANSFER cy number=1 from=red to=blue awaiting={second}"]
  expect is_marked_pending(desk)

  expect desk.send_as(:driver(second), "ACK cy 1") == "OK"
  expect desk.rows("TRANSFER") == [] and not is_marked_pending(desk)
}

test "only its drivers see a transfer, and nobody else can acknowledge it" {
  var desk = desk_with_transfer()
  expect desk.rows("TRANSFER", :driver("red")).size == 1
  expect desk.rows("TRANSFER", :driver("blue")).size == 1
  expect desk.rows("TRANSFER", :driver("green")) == []
  expect desk.send_as(:driver("green"), "ACK cy 1") == "ERR missing"
  expect desk.send_as(each(:coordinator, :greeter), "ACK cy 1") == "ERR forbidden"
}

test "a second transfer still waits for the first one's drivers, under a new number" {
  var desk = desk_with_transfer()
  desk.send_all(["FLIGHT f3 09:50", "DELEGATE di f3 1 seat", "DELEGATE ed f3 1 seat"])
  desk.send_all(["DELEGATE flo f1 1 seat", "DELEGATE gus f1 1 seat", "DELAY f2 09:10"])
  expect desk.rows("TRANSFER", :driver("red"))
    == ["TRANSFER cy number=2 from=blue to=green awaiting=red,blue,green"]
  expect desk.send_as(:driver("blue"), "ACK cy 1") == "ERR stale"

  for van in ["blue", "green", "red"] {
    expect is_marked_pending(desk)
    expect desk.send_as(:driver(van), "ACK cy 2") == "OK"
  }

  expect not is_marked_pending(desk)
}

test "a transfer outlasts a cancellation" {
  var desk = desk_with_transfer()
  desk.send_all(["CANCEL cy"])
  expect desk.send("DELEGATE cy f2 1 seat") == "ERR pending"
  for van in ["red", "blue"] { expect desk.send_as(:driver(van), "ACK cy 1") == "OK" }

  expect desk.send("DELEGATE cy f2 1 seat") == "OK"
}

test "a first run, or another run of the same van, isn't a transfer" {
  var desk = planned_desk(["red 4 9 0 90", "blue 4 9 0 90"], ["f1 09:00 ann", "f2 09:10 cy"])
  desk.send_all(["DELAY f2 12:00"])
  expect desk.runs() == ["red/1 09:10 ann", "red/2 12:00 cy"]
  expect desk.rows("TRANSFER") == []
}
