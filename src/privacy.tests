// A driver mustn't learn about other vans' delegates from a refusal, or from the order of rows.
import ./desk { planned_desk }

test "a driver's BOARD can't tell another van's delegate from an unknown name" {
  // Ann has boarded red, Bo is waiting for it, Cy is on blue, and no van can carry Di.
  var desk = planned_desk(["red 2 9 0 60", "blue 1 9 0 60"], ["f1 09:00 ann bo cy di:w"])
  desk.send_all(["BOARD ann red/1"])
  expect desk.runs() == ["red/1 09:00 ann bo", "blue/1 09:00 cy"]

  desk.set_clock(each(-1, 9), 0)  // Before the day begins, and during it.
  for name in ["ann", "bo", "di", "nobody"] {
    for (run, reply) in [("blue/1", "missing"), ("blue/2", "missing"), ("red/1", "forbidden")] {
      line = "BOARD {name} {run}"
      expect (line, desk.send_as(:driver("blue"), line)) == (line, "ERR {reply}")
    }
  }
}

test "a driver is still told why their own passenger can't board, and a greeter why anyone can't" {
  var desk = planned_desk(["red 2 9 0 60", "blue 1 9 0 60"], ["f1 09:00 ann bo cy"])
  expect desk.send_as(:driver("red"), "BOARD ann red/2") == "ERR wrong_run"
  expect desk.send_as(:driver("red"), "BOARD ann red/1") == "OK"
  expect desk.send_as(:driver("red"), "BOARD ann red/2") == "ERR boarded"
  expect desk.send_as(:greeter, "BOARD ann blue/1") == "ERR boarded"
  expect desk.send_as(:greeter, "BOARD bo blue/1") == "ERR wrong_run"
}

test "a driver's rows don't change order when other drivers settle a transfer" {
  vans: List<Str> = ["red 4 9 0 90", "blue 4 9 0 90", "green 4 9 0 90"]
  var desk = planned_desk(vans, ["f1 09:00 ann bo", "f2 09:10 cy"])
  desk.send_all(["DELAY f2 09:45", "BACK red 12:00"])
  seen = desk.rows("TRANSFER", :driver("green"))
  expect seen.size == 2

  for van in ["red", "blue"] { expect desk.send_as(:driver(van), "ACK cy 1") == "OK" }

  expect desk.rows("TRANSFER", :driver("green")) == seen
}
