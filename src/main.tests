// These tests run the real main on a simulated network, disk and clock.
import server/scenarios { power_loss, set_disk_fault, start, write_bytes }

with scenarios

const map_femur = "BONE femur 100 300 0,0 1000,0 1000,200 0,200"

fn with_server(scenario: fn()) {
  scenarios.run(main, settings: ["--listen", "127.0.0.1:8090"], scenario)
}

// Sends a line on the named connection, which stays open, and returns the reply.
fn send(connection: Str, line: Str) -> Text {
  write_bytes(connection, "{line}\n", 10s).bytes().utf8_lossy().trim_end()
}

test "a mapped bone survives a power failure" {
  with_server(() => {
    expect send("before", map_femur) == "OK mapped femur"
    power_loss()
    start([])
    expect send("after", map_femur) == "ERR exists femur is already mapped"
  })
}

test "a change that can't be saved says so, and can be sent again" {
  with_server(() => {
    set_disk_fault(:full)
    expect send("mapper", map_femur) == "ERR down nothing was saved"
    set_disk_fault(:ok)
    expect send("mapper", map_femur) == "OK mapped femur"
  })
}

test "a client that begins in another protocol is cut off, but a later typing mistake isn't" {
  with_server(() => {
    reply = write_bytes("stranger", "EHLO camp\n{map_femur}\n", 1s)
    expect reply.bytes().starts_with("ERR unknown") and reply.is_closed()

    expect send("mapper", "\r\n{map_femur}\r") == "OK mapped femur"
    expect send("mapper", "BOEN").starts_with("ERR unknown")
    expect not write_bytes("mapper", "", 1s).is_closed()
  })
}

test "a line that's too long is refused" {
  with_server(() => {
    expect send("mapper", "BONE {"x".repeat(5_000)}") == "ERR bad a line holds 4096 bytes"
  })
}
