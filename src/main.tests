// These tests run the real main on a simulated network, disk and clock.
import random
import tasks
import server/scenarios { power_loss, send_sigterm, set_disk_fault, start, wait, write_bytes }
import ./desk { example, pair }

with scenarios

const accounts = ["coordinator", "greeter-amy", "greeter-bo", "driver-red", "driver-blue"]

fn token_of(account: Str) -> Text { "secret-token-of-{account}" }

fn with_server(scene: fn()) {
  tokens = accounts.map(account => "{account}:{token_of(account)}").join(",")
  scenarios.run(main, settings: ["TOKENS={tokens}", "--listen", "127.0.0.1:8090"], scene)
}

// Sends a request on the named connection, which stays open, and returns what arrives.
fn send(connection: Str, request: Str) -> Text {
  write_bytes(connection, "{request}\n", 10s).bytes().utf8_lossy().trim_end()
}

// Opens a new connection for an account, and returns its name.
fn sign_in(account: Str) -> Text {
  connection = "{account}-{scenarios.checkpoint().at}"
  expect send(connection, "AUTH {token_of(account)}") == "OK"
  connection
}

fn send_all(connection: Str, requests: [Str]) {
  for request in requests { expect send(connection, request) == "OK" }
}

fn receive(connection: Str) -> Text {
  write_bytes(connection, "", 1s).bytes().utf8_lossy().trim_end()
}

// Plans red/1 at 10:10 for Ann and Cy, and leaves blue free. A scene begins just after 09:00.
fn plan_day() {
  send_all(sign_in("coordinator"), [
    "DAY 2027-03-01 +00:00 30",
    "VAN red 4 9 0 90",
    "VAN blue 4 9 0 90",
    "FLIGHT f1 10:00",
    "FLIGHT f2 10:10",
    "DELEGATE ann f1 1 seat",
    "DELEGATE cy f2 1 seat",
    "PLAN",
  ])
}

fn check_board_survives_power_loss(account: Str) {
  board = send(sign_in(account), "SHOW")
  power_loss()
  start([])
  expect send(sign_in(account), "SHOW") == board
}

test "README.md's example runs as shown" {
  with_server(() => {
    coordinator = sign_in("coordinator")
    send_all(coordinator, ["DAY 2035-05-14 +02:00 30"])
    send_all(coordinator, example)
    send_all(coordinator, ["DELAY lh400 09:25", "DELAY lh400 09:45"])
    expect send(coordinator, "SHOW") == """
      VAN red seats=4 bags=6 wheelchairs=1 round-trip=90
      RUN red/1 leaves=09:25 seats=0 bags=1 wheelchairs=1
      DELEGATE ann run=red/1 flight=ba117 ready=09:00 bags=1 wheelchair
      VAN blue seats=7 bags=9 wheelchairs=0 round-trip=90
      RUN blue/1 leaves=09:45 seats=1 bags=2 wheelchairs=0
      DELEGATE bo run=blue/1 flight=lh400 ready=09:45 bags=2 pending
      TRANSFER bo number=1 from=red to=blue awaiting=red,blue
      FLIGHT ba117 due=09:00
      FLIGHT lh400 due=09:45
      OK
      """

    for driver in ["driver-red", "driver-blue"] { send_all(sign_in(driver), ["ACK bo 1"]) }

    board = send(coordinator, "SHOW")
    expect not board.contains("TRANSFER") and not board.contains("pending")
  })
}

test "a van survives a power failure" {
  with_server(() => {
    send_all(sign_in("coordinator"), ["VAN Red 8 10 1 60"])
    power_loss()
    start([])
    expect send(sign_in("coordinator"), "SHOW")
      == "VAN red seats=8 bags=10 wheelchairs=1 round-trip=60\nOK"
  })
}

test "a line that isn't a command closes the connection, and the lines after it aren't run" {
  with_server(() => {
    coordinator = sign_in("coordinator")
    expect send(coordinator, "VAN red 8").starts_with("ERR args")
    reply = write_bytes(coordinator, "HELLO\nVAN red 8 10 1 60\n", 1s)
    expect reply.bytes().starts_with("ERR unknown") and reply.is_closed()
    expect send(sign_in("coordinator"), "SHOW") == "OK"
  })
}

test "a blank line, or a command in lower case, closes the connection" {
  with_server(() => {
    reply = write_bytes(sign_in("coordinator"), each("\n", "show\n"), 1s)
    expect reply.bytes().starts_with("ERR unknown") and reply.is_closed()
  })
}

test "a name may have 64 letters, and a longer one leaves the connection open" {
  with_server(() => {
    coordinator = sign_in("coordinator")
    name = "a".repeat(64)
    expect send(coordinator, "FLIGHT {name} 09:00") == "OK"
    expect send(coordinator, "FLIGHT {name}a 09:00").starts_with("ERR bad")
    expect send(coordinator, "SHOW") == "FLIGHT {name} due=09:00\nOK"
  })
}

test "a line may have 1,024 bytes, and a longer one closes the connection with no reply" {
  with_server(() => {
    coordinator = sign_in("coordinator")
    expect send(coordinator, "SHOW".pad_end(1_024)) == "OK"
    reply = write_bytes(coordinator, "{"SHOW".pad_end(1_025)}\n", 1s)
    expect reply.bytes().is_empty() and reply.is_closed()
  })
}

test "the server doesn't start if TOKENS has a name that's no role, and says which are" {
  scenarios.run(main, autostart: false, settings: ["TOKENS=pilot:{token_of("pilot")}"], () => {
    ended = scenarios.run_command("--listen 127.0.0.1:8090")
    expect ended.exit_code == 2 and ended.stdout == ""
    expect ended.stderr.contains("must be coordinator, greeter-WHO or driver-VAN")
  })
}

test "a client without a good token is turned away" {
  with_server(() => {
    reply = write_bytes("stranger", "{each("SHOW", "AUTH", "AUTH guess")}\nSHOW\n", 1s)
    expect reply.bytes().utf8_lossy().lines() is [line] and line.starts_with("ERR auth")
    expect reply.is_closed()
  })
}

test "a driver sees only their own van, and can't add one" {
  with_server(() => {
    send_all(sign_in("coordinator"), ["VAN red 8 10 1 60", "VAN blue 4 4 0 60"])
    driver = sign_in("driver-blue")
    expect send(driver, "SHOW") == "VAN blue seats=4 bags=4 wheelchairs=0 round-trip=60\nOK"
    expect send(driver, "VAN blue 9 9 9 9").starts_with("ERR forbidden")
  })
}

test "a greeter can't cancel a delegate, and a driver can't report a delay or bags" {
  with_server(() => {
    plan_day()
    greeter = sign_in("greeter-amy")
    driver = sign_in("driver-red")
    board = send(greeter, "SHOW")
    expect send(greeter, "CANCEL ann").starts_with("ERR forbidden")
    expect send(driver, "DELAY f1 10:05").starts_with("ERR forbidden")
    expect send(driver, "BAGS ann 2 10:05").starts_with("ERR forbidden")
    expect send(greeter, "SHOW") == board
  })
}

test "a boarding under a mistyped year is told to check the date" {
  with_server(() => {
    plan_day()
    send_all(sign_in("coordinator"), ["DAY 2025-03-01 +00:00 30"])
    reply = send(sign_in("greeter-amy"), "BOARD ann red/1")
    expect reply.starts_with("ERR over ") and reply.contains("check the date")
  })
}

// ## Mirrors

test "each driver is sent the changes to their own runs, and no others" {
  with_server(() => {
    plan_day()
    red = sign_in("driver-red")
    blue = sign_in("driver-blue")
    greeter = sign_in("greeter-amy")
    expect send(red, "WATCH")
      .ends_with("+ DELEGATE cy run=red/1 flight=f2 ready=10:10 bags=1\nSYNC")
    expect send(blue, "WATCH") == "OK\n+ VAN blue seats=4 bags=9 wheelchairs=0 round-trip=90\nSYNC"

    send_all(greeter, ["DELAY f2 10:15"])
    expect receive(red).starts_with("+ RUN red/1 leaves=10:15")
    expect receive(blue) == ""

    send_all(greeter, ["DELAY f2 10:45"])
    expect receive(red) == """
      - DELEGATE cy
      + RUN red/1 leaves=10:15 seats=1 bags=1 wheelchairs=0
      + TRANSFER cy number=1 from=red to=blue awaiting=red,blue
      SYNC
      """
    expect receive(blue) == """
      + RUN blue/1 leaves=10:45 seats=1 bags=1 wheelchairs=0
      + DELEGATE cy run=blue/1 flight=f2 ready=10:45 bags=1 pending
      + TRANSFER cy number=1 from=red to=blue awaiting=red,blue
      SYNC
      """

    expect send(red, "ACK cy 1")
      == "OK\n+ TRANSFER cy number=1 from=red to=blue awaiting=blue\nSYNC"
    expect receive(blue) == "+ TRANSFER cy number=1 from=red to=blue awaiting=blue\nSYNC"
    expect send(blue, "ACK cy 1").starts_with("OK\n- TRANSFER cy\n")
    expect receive(red) == "- TRANSFER cy\nSYNC"
  })
}

test "a transfer from a rebooking or a new limit reaches both drivers, and survives a restart" {
  (account, request, moved) =
    each(("greeter-amy", "REBOOK cy f3", "cy"), ("coordinator", "DAY 2027-03-01 +00:00 5", "ann"))
  with_server(() => {
    plan_day()
    send_all(sign_in("coordinator"), ["FLIGHT f3 10:45"])
    drivers = [sign_in("driver-red"), sign_in("driver-blue")]
    for driver in drivers { _ = send(driver, "WATCH") }

    expect send(drivers[0], request).starts_with("ERR forbidden")
    send_all(sign_in(account), [request])
    for driver in drivers {
      expect receive(driver)
        .contains("+ TRANSFER {moved} number=1 from=red to=blue awaiting=red,blue")
    }

    check_board_survives_power_loss(account)
  })
}

test "time off reaches only that van's mirror, and survives a restart" {
  with_server(() => {
    plan_day()
    red = sign_in("driver-red")
    blue = sign_in("driver-blue")
    for driver in [red, blue] { _ = send(driver, "WATCH") }

    expect send(blue, "OFF red 12:00 13:00").starts_with("ERR forbidden")
    expect send(red, "OFF red 12:00 13:00")
      == "OK\n+ VAN red seats=4 bags=9 wheelchairs=0 round-trip=90 off=12:00-13:00\nSYNC"
    expect receive(blue) == ""

    coordinator = sign_in("coordinator")
    for hour in 13..22 { send_all(coordinator, ["OFF red {hour}:00 {hour}:30"]) }

    check_board_survives_power_loss("coordinator")
  })
}

test "a corrected van reaches only its own mirror, and survives a restart" {
  with_server(() => {
    plan_day()
    red = sign_in("driver-red")
    blue = sign_in("driver-blue")
    for driver in [red, blue] { _ = send(driver, "WATCH") }

    coordinator = sign_in("coordinator")
    send_all(coordinator, ["VAN red 8 10 2 60"])
    expect receive(red) == "+ VAN red seats=8 bags=10 wheelchairs=2 round-trip=60\nSYNC"
    expect receive(blue) == ""

    check_board_survives_power_loss("coordinator")
  })
}

test "a transfer from a correction stays pending until both drivers have acknowledged it" {
  with_server(() => {
    plan_day()
    send_all(sign_in("coordinator"), ["VAN red 1 9 0 90"])
    power_loss()
    start([])

    greeter = sign_in("greeter-amy")
    transfer = "TRANSFER cy number=1 from=red to=blue"
    expect send(greeter, "SHOW").contains("{transfer} awaiting=red,blue\n")
    send_all(sign_in("driver-blue"), ["ACK cy 1"])
    expect send(greeter, "SHOW").contains("{transfer} awaiting=red\n")
    send_all(sign_in("driver-red"), ["ACK cy 1"])
    expect not send(greeter, "SHOW").contains("TRANSFER")
  })
}

test "a watcher may be silent all day, and doesn't hold up a shutdown" {
  with_server(() => {
    watcher = sign_in("coordinator")
    expect send(watcher, "WATCH") == "OK\nSYNC"
    wait(12h)
    send_all(sign_in("coordinator"), ["FLIGHT f1 23:00"])
    expect receive(watcher) == "+ FLIGHT f1 due=23:00\nSYNC"

    since = scenarios.checkpoint()
    send_sigterm()
    expect since.exit_codes() == [0] and scenarios.checkpoint().at - since.at < 1000
  })
}

// Returns the rows of a mirror that's never cleared, once it has been sent all this.
fn mirrored(received: Str) -> List<Text> {
  var rows = Map<Text, Text>()
  for line in received.lines() {
    match line.words().list() {
      ["+", kind, name, ..] => rows["{kind} {name}"] = line[2..]
      ["-", kind, name] => expect rows.swap_remove("{kind} {name}") is not none
      else => {}
    }
  }

  rows.values().sorted()
}

fn shown_to(account: Str) -> List<Text> {
  rows = send(sign_in(account), "SHOW").lines().map(row => copy row)
  rows.filter(row => row != "OK").sorted()
}

test "a driver who repeats WATCH as a passenger is moved away is told that they've gone" {
  with_server(() => {
    coordinator = sign_in("coordinator")
    send_all(coordinator, pair)
    red = sign_in("driver-red")
    first = send(red, "WATCH")
    (delay, repeats) = simulate(
      only: [],
      () => tasks.all(
        () => send(coordinator, "DELAY b 09:45"),
        () => send(red, "WATCH\n".repeat(30).trim_end()),
      ),
    )
    expect delay == "OK"
    send_all(sign_in("driver-blue"), ["ACK bo 1"])
    last = send(red, "ACK bo 1")
    expect mirrored("{first}\n{repeats}\n{last}\n{receive(red)}") == shown_to("driver-red")
  })
}

// Returns a command that often adds or removes rows, though the board may refuse it.
fn random_change(edit rng: random.Rng) -> Text {
  name = ["ann", "cy", "di"][rng.below(3)]
  flight = "f{1 + rng.below(2)}"
  match rng.below(4) {
    0 => "CANCEL {name}"
    1 => "DELEGATE {name} {flight} 1 seat"
    2 => "DELAY {flight} 10:{rng.below(6)}0"
    else => "OFF {["red", "blue"][rng.below(2)]} 09:00 {["09:01", "47:59"][rng.below(2)]}"
  }
}

// Sends a watcher's requests in one burst, and returns all that arrives. The batch that answers
// each WATCH has to be a whole mirror by itself.
fn send_burst(connection: Str, requests: [Str], earlier: Str) -> Text {
  lines = send(connection, requests.join("\n")).lines().map(line => copy line)
  replies = List.filled_by(lines.size, at => at).filter(at => lines[at] == "OK")
  expect replies.size == requests.size
  for turn, at in replies {
    if requests[turn] != "WATCH" { continue }
    end = at + (lines[at..].find("SYNC") else panic("a batch ends"))
    batch = lines[at..end].filter(line => line.starts_with("+"))
    expect mirrored(batch.join("\n")) == mirrored("{earlier}\n{lines[..end].join("\n")}")
  }

  lines.join("\n")
}

test "a mirror ends up matching the board, however often and whenever WATCH is sent" (seed: u64) {
  var rng = random.new(seed)
  watchers: List<Str> = ["greeter-amy", "driver-red", "driver-blue"]
  changes = List.filled_by(6, _ => random_change(edit rng))
  bursts = watchers.map(_ => List.filled_by(1 + rng.below(12), _ => {
    if rng.below(4) == 0 { "SHOW"[..] } else { "WATCH"[..] }
  }))

  with_server(() => {
    plan_day()
    coordinator = sign_in("coordinator")
    connections = watchers.map(account => sign_in(account))
    first = connections.map(connection => send(connection, "WATCH"))
    (_, received) = simulate(
      only: [],
      () => tasks.all(
        () => send(coordinator, changes.join("\n")),
        () => tasks.map_index(3, at => send_burst(connections[at], bursts[at], first[at])),
      ),
    )
    for at, account in watchers {
      all = "{first[at]}\n{received[at]}\n{receive(connections[at])}"
      expect mirrored(all) == shown_to(account)
    }
  })
}

// ## Races and failures

test "a boarding and a delay or a rebooking at once never move someone who has boarded" {
  request = each("DELAY f2 10:45", "REBOOK cy f3")
  with_server(() => {
    plan_day()
    send_all(sign_in("coordinator"), ["FLIGHT f3 10:45"])
    amy = sign_in("greeter-amy")
    bo = sign_in("greeter-bo")
    (boarding, delay) = simulate(
      only: [],
      () => tasks.all(() => send(amy, "BOARD cy red/1"), () => send(bo, request)),
    )
    board = send(amy, "SHOW")
    is_too_late = boarding == "OK" and request.starts_with("REBOOK")
    expect if is_too_late { delay.starts_with("ERR boarded") } else { delay == "OK" }
    if boarding == "OK" {
      expect board.contains("DELEGATE cy run=red/1") and not board.contains("TRANSFER")
    } else {
      expect boarding.starts_with("ERR wrong_run") and board.contains("DELEGATE cy run=blue/1")
    }
  })
}

test "of a boarding and a new date at once, only the first is accepted" {
  with_server(() => {
    plan_day()
    greeter = sign_in("greeter-amy")
    coordinator = sign_in("coordinator")
    (boarding, day) = simulate(
      only: [],
      () => tasks.all(
        () => send(greeter, "BOARD cy red/1"),
        () => send(coordinator, "DAY 2027-03-02 +00:00 30"),
      ),
    )
    if boarding == "OK" {
      expect day.starts_with("ERR boarded")
    } else {
      expect boarding.starts_with("ERR early") and day == "OK"
    }
  })
}

test "of a boarding and a breakdown at once, whoever has boarded stays and the rest are moved" {
  with_server(() => {
    plan_day()
    greeter = sign_in("greeter-amy")
    driver = sign_in("driver-red")
    (boarding, breakdown) = simulate(
      only: [],
      () => tasks.all(
        () => send(greeter, "BOARD cy red/1"),
        () => send(driver, "OFF red 09:00 47:59"),
      ),
    )
    board = send(greeter, "SHOW")
    expect breakdown == "OK" and board.contains("DELEGATE ann run=blue/1")
    if boarding == "OK" {
      expect board.contains("RUN red/1 leaves=47:59") and board.contains("DELEGATE cy run=red/1")
    } else {
      expect boarding.starts_with("ERR wrong_run") and board.contains("DELEGATE cy run=blue/1")
    }
  })
}

test "of a boarding and a van with no room for it at once, only the first is accepted" {
  with_server(() => {
    plan_day()
    greeter = sign_in("greeter-amy")
    coordinator = sign_in("coordinator")
    send_all(greeter, ["BOARD ann red/1"])
    (boarding, correction) = simulate(
      only: [],
      () => tasks.all(
        () => send(greeter, "BOARD cy red/1"),
        () => send(coordinator, "VAN red 1 9 0 90"),
      ),
    )
    board = send(greeter, "SHOW")
    if boarding == "OK" {
      expect correction.starts_with("ERR in_use") and board.contains("VAN red seats=4")
      expect board.contains("DELEGATE cy run=red/1")
    } else {
      expect boarding.starts_with("ERR wrong_run") and correction == "OK"
      expect board.contains("VAN red seats=1") and board.contains("DELEGATE cy run=red/2")
    }
  })
}

test "an ACKTO doesn't acknowledge a transfer that's made at the same time" {
  with_server(() => {
    plan_day()
    coordinator = sign_in("coordinator")
    send_all(coordinator, ["DELAY f2 10:45", "VAN green 4 9 0 90"])
    driver = sign_in("driver-red")
    replies = simulate(
      only: [],
      () => tasks.all(
        () => send(driver, "ACKTO 1"),
        () => send(coordinator, "OFF red 09:00 47:59"),
      ),
    )
    expect replies == ("OK", "OK")
    board = send(coordinator, "SHOW")
    expect board.contains("TRANSFER cy number=1 from=red to=blue awaiting=blue\n")
    expect board.contains("TRANSFER ann number=2 from=red to=green awaiting=red,green\n")
  })
}

test "when both drivers acknowledge at once, neither acknowledgment is lost" {
  request = each("ACK cy 1", "ACKTO 1")
  with_server(() => {
    plan_day()
    watcher = sign_in("coordinator")
    send_all(watcher, ["DELAY f2 10:45"])
    expect send(watcher, "WATCH").contains("+ TRANSFER cy")
    drivers = [sign_in("driver-red"), sign_in("driver-blue")]
    replies = simulate(only: [], () => tasks.map(drivers, driver => send(driver, request)))
    expect replies == ["OK", "OK"]
    expect receive(watcher).contains("- TRANSFER cy")
  })
}

test "whatever fails, a repair and its transfer are saved together, and a confirmed one is kept" {
  with_server(() => {
    plan_day()
    greeter = sign_in("greeter-amy")
    unchanged = send(greeter, "SHOW")
    reply = simulate(() => send(greeter, "DELAY f2 10:45"))

    board = send(sign_in("coordinator"), "SHOW")
    was_saved = board.contains("DELEGATE cy run=blue/1") and board.contains("awaiting=red,blue")
    expect was_saved or (board == unchanged and reply != "OK")
  })
}

test "a change that can't be saved isn't shown to a driver" {
  with_server(() => {
    plan_day()
    driver = sign_in("driver-red")
    _ = send(driver, "WATCH")
    set_disk_fault(:full)
    expect send(sign_in("greeter-amy"), "DELAY f2 10:45").starts_with("ERR down")
    expect receive(driver) == ""
  })
}
