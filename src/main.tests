// These tests run the real main on a simulated network, disk and clock.
import server/scenarios { power_loss, start, write_bytes }

with scenarios

const accounts = ["coordinator", "greeter-amy", "greeter-bo", "driver-red", "driver-blue"]

fn token_of(account: Str) -> Text { "secret-token-of-{account}" }

fn with_server(scene: fn()) {
  tokens = accounts.map(account => "{account}:{token_of(account)}").join(",")
  scenarios.run(main, settings: ["TOKENS={tokens}", "--listen", "127.0.0.1:8090"], scene)
}

// Sends a request on the named connection, which stays open, and returns what arrives.
fn send(connection: Str, request: Str) -> Text {
  write_bytes(connection, "{request}\n", 10s).bytes().utf8_lossy().trim_end()
}

// Opens a new connection for an account, and returns its name.
fn sign_in(account: Str) -> Text {
  connection = "{account}-{scenarios.checkpoint().at}"
  expect send(connection, "AUTH {token_of(account)}") == "OK"
  connection
}

fn send_all(connection: Str, requests: [Str]) {
  for request in requests { expect send(connection, request) == "OK" }
}

test "a van survives a power failure" {
  with_server(() => {
    send_all(sign_in("coordinator"), ["VAN Red 8 10 1 60"])
    power_loss()
    start([])
    expect send(sign_in("coordinator"), "SHOW")
      == "VAN red seats=8 bags=10 wheelchairs=1 round-trip=60\nOK"
  })
}

test "a line that isn't a command closes the connection, and the lines after it aren't run" {
  with_server(() => {
    coordinator = sign_in("coordinator")
    expect send(coordinator, "VAN red 8").starts_with("ERR args")
    reply = write_bytes(coordinator, "HELLO\nVAN red 8 10 1 60\n", 1s)
    expect reply.bytes().starts_with("ERR unknown") and reply.is_closed()
    expect send(sign_in("coordinator"), "SHOW") == "OK"
  })
}

test "a client without a good token is turned away" {
  with_server(() => {
    reply = write_bytes("stranger", "{each("SHOW", "AUTH", "AUTH guess")}\nSHOW\n", 1s)
    expect reply.bytes().utf8_lossy().lines() is [line] and line.starts_with("ERR auth")
    expect reply.is_closed()
  })
}

test "a driver sees only their own van, and can't add one" {
  with_server(() => {
    send_all(sign_in("coordinator"), ["VAN red 8 10 1 60", "VAN blue 4 4 0 60"])
    driver = sign_in("driver-blue")
    expect send(driver, "SHOW") == "VAN blue seats=4 bags=4 wheelchairs=0 round-trip=60\nOK"
    expect send(driver, "VAN blue 9 9 9 9").starts_with("ERR forbidden")
  })
}
