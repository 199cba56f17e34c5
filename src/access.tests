import ./desk { planned_desk }

test "each command is accepted from the roles that README.md lists, and refused from the rest" {
  // Ann has boarded red/1, Bo is waiting for it, and Cy is being moved from red to blue.
  var start = planned_desk(["red 4 9 0 90", "blue 4 9 0 90"], ["f1 09:00 ann bo", "f2 09:10 cy"])
  start.set_clock(9, 0)
  start.send_all(["BOARD ann red/1", "DELAY f2 09:45"])
  expect start.runs() == ["red/1 09:10 ann bo", "blue/1 09:45 cy"]

  for (line, allowed, reply) in [
    ("DAY 1970-01-02 +00:00 30", "coordinator", "ERR boarded"),
    ("DAY 1970-01-01 +00:00 45", "coordinator", "OK"),
    ("VAN green 4 9 0 90", "coordinator", "OK"),
    ("FLIGHT f3 10:00", "coordinator", "OK"),
    ("DELEGATE di f1 1 seat", "coordinator", "OK"),
    ("CANCEL bo", "coordinator", "OK"),
    ("PLAN", "coordinator", "OK"),
    ("DELAY f1 09:05", "coordinator greeter", "OK"),
    ("REBOOK bo f2", "coordinator greeter", "OK"),
    ("BAGS bo 2 09:05", "coordinator greeter", "OK"),
    ("BOARD bo red/1", "coordinator greeter driver-red", "OK"),
    ("DEPART red/1", "coordinator greeter driver-red", "OK"),
    ("BACK red 09:05", "coordinator greeter driver-red", "OK"),
    ("OFF red 12:00 13:00", "coordinator driver-red", "OK"),
    ("ON red 12:00", "coordinator driver-red", "ERR missing"),
    ("ACKTO 1", "driver-red driver-blue driver-green", "OK"),
  ] {
    for account in ["coordinator", "greeter", "driver-red", "driver-blue", "driver-green"] {
      var desk = copy start
      role = role_of(account) else panic("that's an account")
      expected = if allowed.words().has(account) { reply } else { "ERR forbidden" }
      expect "{account} {line}: {desk.send_as(role, line)}" == "{account} {line}: {expected}"
    }
  }
}
