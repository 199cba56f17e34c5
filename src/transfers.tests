import ./desk { Desk, planned_desk }

// Cy has just been moved from red to blue.
fn desk_with_transfer() -> Desk {
  vans: List<Str> = ["red 4 9 0 90", "blue 4 9 0 90", "green 4 9 0 90"]
  var desk = planned_desk(vans, ["f1 09:00 ann bo", "f2 09:10 cy"])
  desk.send_all(["DELAY f2 09:45"])
  desk
}

fn is_marked_pending(desk: Desk) -> Bool { desk.rows("DELEGATE cy")[0].ends_with(" pending") }

test "a transfer is pending until both drivers acknowledge it, in either order" {
  (first, second) = each(("red", "blue"), ("blue", "red"))
  var desk = desk_with_transfer()
  expect desk.rows("TRANSFER") == ["TRANSFER cy number=1 from=red to=blue awaiting=red,blue"]

  for _ in 0..2 { expect desk.send_as(:driver(first), "ACK cy 1") == "OK" }

  expect desk.rows("TRANSFER") == ["TRANSFER cy number=1 from=red to=blue awaiting={second}"]
  expect is_marked_pending(desk)

  expect desk.send_as(:driver(second), "ACK cy 1") == "OK"
  expect desk.rows("TRANSFER") == [] and not is_marked_pending(desk)
}

test "only its drivers see a transfer, and nobody else can acknowledge it" {
  var desk = desk_with_transfer()
  expect desk.rows("TRANSFER", :driver("red")).size == 1
  expect desk.rows("TRANSFER", :driver("blue")).size == 1
  expect desk.rows("TRANSFER", :driver("green")) == []
  expect desk.send_as(:driver("green"), "ACK cy 1") == "ERR missing"
  expect desk.send_as(each(:coordinator, :greeter), "ACK cy 1") == "ERR forbidden"
}

test "a second transfer still waits for the first one's drivers, under a new number" {
  var desk = desk_with_transfer()
  desk.send_all(["FLIGHT f3 09:50", "DELEGATE di f3 1 seat", "DELEGATE ed f3 1 seat"])
  desk.send_all(["DELEGATE flo f1 1 seat", "DELEGATE gus f1 1 seat", "DELAY f2 09:10"])
  expect desk.rows("TRANSFER", :driver("red"))
    == ["TRANSFER cy number=2 from=blue to=green awaiting=red,blue,green"]
  expect desk.send_as(:driver("blue"), "ACK cy 1") == "ERR stale"

  for van in ["blue", "green", "red"] {
    expect is_marked_pending(desk)
    expect desk.send_as(:driver(van), "ACK cy 2") == "OK"
  }

  expect not is_marked_pending(desk)
}

test "a transfer outlasts a cancellation" {
  var desk = desk_with_transfer()
  desk.send_all(["CANCEL cy"])
  expect desk.send("DELEGATE cy f2 1 seat") == "ERR pending"
  for van in ["red", "blue"] { expect desk.send_as(:driver(van), "ACK cy 1") == "OK" }

  expect desk.send("DELEGATE cy f2 1 seat") == "OK"
}

test "a first run, or another run of the same van, isn't a transfer" {
  var desk = planned_desk(["red 4 9 0 90", "blue 4 9 0 90"], ["f1 09:00 ann", "f2 09:10 cy"])
  desk.send_all(["DELAY f2 12:00"])
  expect desk.runs() == ["red/1 09:10 ann", "red/2 12:00 cy"]
  expect desk.rows("TRANSFER") == []
}

// ## ACKTO

fn awaiting(desk: Desk) -> List<Text> {
  desk.rows("TRANSFER").map(row => {
    words = row.words().list()
    "{words[2]} {words[5]}"
  })
}

test "ACKTO acknowledges a driver's transfers up to that number, and only for them" {
  var desk = planned_desk(["red 4 6 0 60"], ["a 09:00 ann bo cy"])
  desk.send_all(["VAN blue 7 9 0 60", "OFF red 08:00 47:59"])
  expect desk.runs() == ["blue/1 09:00 ann bo cy"]

  expect desk.send_as(:driver("red"), "ACKTO 2") == "OK"
  expect awaiting(desk)
    == ["number=1 awaiting=blue", "number=2 awaiting=blue", "number=3 awaiting=red,blue"]
  expect desk.send_as(:driver("blue"), "ACKTO 3") == "OK"
  expect awaiting(desk) == ["number=3 awaiting=red"]

  board = desk.rows("")
  for (van, line) in [("blue", "ACKTO 99"), ("green", "ACKTO 99"), ("red", "ACKTO 0")] {
    expect desk.send_as(:driver(van), line) == "OK"
  }

  expect desk.send_as(each(:coordinator, :greeter), "ACKTO 99") == "ERR forbidden"
  expect desk.rows("") == board
}

test "ACKTO leaves a transfer that was replaced after the driver looked" {
  var desk = desk_with_transfer()
  desk.send_all(["BACK blue 12:00"])
  expect desk.send_as(:driver("red"), "ACKTO 1") == "OK"
  expect awaiting(desk) == ["number=2 awaiting=red,blue,green"]

  // Red is now neither end of the transfer, but it still has to acknowledge it.
  expect desk.send_as(:driver("red"), "ACKTO 2") == "OK"
  expect awaiting(desk) == ["number=2 awaiting=blue,green"]
}
