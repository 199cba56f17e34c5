// These tests run the real main on a simulated network, disk and clock.
import server/scenarios { power_loss, start, write_bytes }

with scenarios

fn with_server(scene: fn()) {
  scenarios.run(main, settings: ["--listen", "127.0.0.1:8090"], scene)
}

// Sends a request on the named connection, which stays open, and returns what arrives.
fn send(connection: Str, request: Str) -> Text {
  write_bytes(connection, "{request}\n", 10s).bytes().utf8_lossy().trim_end()
}

test "a van survives a power failure" {
  with_server(() => {
    expect send("before", "VAN Red 8 10 1 60") == "OK"
    power_loss()
    start([])
    expect send("after", "SHOW") == "VAN red seats=8 bags=10 wheelchairs=1 round-trip=60\nOK"
  })
}

test "a line that isn't a command closes the connection, and the lines after it aren't run" {
  with_server(() => {
    expect send("client", "VAN red 8").starts_with("ERR args")
    reply = write_bytes("client", "HELLO\nVAN red 8 10 1 60\n", 1s)
    expect reply.bytes().starts_with("ERR unknown") and reply.is_closed()
    expect send("other", "SHOW") == "OK"
  })
}
