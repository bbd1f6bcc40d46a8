// These tests run the real main on a simulated network, disk and clock.
import tasks
import server/scenarios { power_loss, set_disk_fault, start, write_bytes }
import ./fixtures {
  bare_femur, close_ja, femur_jacket, ja_closed, map_femur, map_rib, rib_jacket, two_open_jackets,
}

with scenarios

fn with_server(scenario: fn()) {
  scenarios.run(main, settings: ["--listen", "127.0.0.1:8090"], scenario)
}

// Sends a line on the named connection, which stays open, and returns the reply.
fn send(connection: Str, line: Str) -> Text {
  write_bytes(connection, "{line}\n", 10s).bytes().utf8_lossy().trim_end()
}

// Sends these lines, each of which has to be accepted.
fn give(connection: Str, lines: [Str]) {
  for line in lines { expect send(connection, line).starts_with("OK") }
}

fn prepare(lines: [Str]) { give("mapper", lines) }

test "a mapped bone survives a power failure" {
  with_server(() => {
    expect send("before", map_femur) == "OK mapped femur"
    power_loss()
    start([])
    expect send("after", map_femur) == "ERR exists femur is already mapped"
  })
}

test "a change that can't be saved says so, and can be sent again" {
  with_server(() => {
    set_disk_fault(:full)
    expect send("mapper", map_femur) == "ERR down nothing was saved"
    set_disk_fault(:ok)
    expect send("mapper", map_femur) == "OK mapped femur"
  })
}

test "a client that begins in another protocol is cut off, but a later typing mistake isn't" {
  with_server(() => {
    reply = write_bytes("stranger", "EHLO camp\n{map_femur}\n", 1s)
    expect reply.bytes().starts_with("ERR unknown") and reply.is_closed()

    expect send("mapper", "\r\n{map_femur}\r") == "OK mapped femur"
    expect send("mapper", "BOEN").starts_with("ERR unknown")
    expect not write_bytes("mapper", "", 1s).is_closed()
  })
}

test "a line that's too long is refused" {
  with_server(() => {
    expect send("mapper", "BONE {"x".repeat(5_000)}") == "ERR bad a line holds 4096 bytes"
  })
}

test "a line may have 4,096 bytes before its newline, and no more" {
  with_server(() => {
    usual = send("mapper", "SETTINGS")
    expect usual.starts_with("OK settings\n")
    expect send("mapper", "SETTINGS".pad_end(4_096)) == usual
    expect send("mapper", "SETTINGS".pad_end(4_097)) == "ERR bad a line holds 4096 bytes"
  })
}

test "a setting that's refused for a conflict keeps its value" {
  with_server(() => {
    prepare(two_open_jackets)
    expect send("mapper", "SET trench 151") == "ERR conflict b can't be in both jb and ja"
    expect send("mapper", "SETTINGS").contains("\ntrench    150 ")
  })
}

test "a command that's refused partway changes nothing" {
  with_server(() => {
    prepare([map_femur, "OPEN j1", "ADD j1 femur", "CLOSE j1"])
    expect send("mapper", "ERASE femur") == "ERR frozen j1 is closed"
    expect send("mapper", "BONES") == "OK 1 piece\nfemur  x 0..1000 y 0..200  depth 100..300  in j1"
  })
}

test "when three consoles add one bone to their own jackets at once, only one gets it" {
  with_server(() => {
    prepare([map_femur, "OPEN j0", "OPEN j1", "OPEN j2"])
    replies = simulate(only: [], () => tasks.map_index(3, i => send("crew-{i}", "ADD j{i} femur")))
    expect replies.count(reply => reply.starts_with("OK")) == 1
    expect replies.count(reply => reply.starts_with("ERR conflict")) == 2
    expect send("mapper", "JACKETS").count("empty") == 2
  })
}

test "when a bone is mapped in a trench just as its jacket is closed, one of the two is refused" {
  with_server(() => {
    prepare([map_femur, "OPEN j1", "ADD j1 femur"])
    (closing, mapping) = simulate(only: [], () => {
      tasks.all(() => send("crew", "CLOSE j1"), () => send("finder", map_rib))
    })

    expect (closing.starts_with("OK j1 closed, 1 piece") and mapping.starts_with("ERR frozen"))
      or (closing.starts_with("ERR heavy") and mapping.starts_with("OK mapped rib"))
  })
}

test "whatever fails, a bone is mapped and pulled in together, and a confirmed one is kept" {
  with_server(() => {
    prepare([map_femur, "OPEN j1", "ADD j1 femur"])
    reply = simulate(() => send("mapper", map_rib))

    // The change may still be on its way to disk after its connection is lost.
    _ = tasks.sleep(10s)

    listing = send("reader", "BONES")
    was_saved = listing.starts_with("OK 2 pieces") and listing.count("in j1") == 2
    was_dropped =
      listing.starts_with("OK 1 piece") and send("reader", "SHOW j1").contains("1 piece")
    expect was_saved or (was_dropped and not reply.starts_with("OK"))
    if reply.starts_with("ERR down") { expect was_dropped }
  })
}

test "a closed jacket, its breaks and the settings survive a power failure" {
  with_server(() => {
    prepare([map_femur, "SET margin 70", "BREAK femur 400,0 430,200", "OPEN j1", "ADD j1 femur/1"])
    printed = send("mapper", "CLOSE j1")
    power_loss()
    start([])
    expect send("lab", "MAP j1") == printed
    expect send("lab", "SETTINGS").contains("margin    70 ")
    expect send("lab", "ADD j1 femur/2") == "ERR frozen j1 is closed"
  })
}

test "a map's warning survives a power failure, and the return of the other half" {
  with_server(() => {
    prepare(bare_femur)
    printed = send("mapper", "CLOSE j2")
    expect printed.contains("\nfemur/2 may be right under the plaster at that break\n")
    prepare(["LIFT j2", "UNLIFT j1"])
    power_loss()
    start([])
    expect send("lab", "MAP j2") == printed.replace("j2 closed", "j2 lifted")
  })
}

test "jackets that were reweighed can be closed after a power failure" {
  with_server(() => {
    prepare(rib_jacket)
    prepare(["OPEN j2", "ADD j2 rib/2 c", "SET limit 500", "SET density 2400", "SET plaster 30"])
    power_loss()
    start([])
    for name in ["j1", "j2"] {
      printed = send("after", "CLOSE {name}")
      expect printed.contains(" 145 kg, within the 500 kg limit\n")
        and not printed.contains("may be")
    }
  })
}

test "when two consoles close jackets that clash at once, one has to wait" {
  with_server(() => {
    prepare(two_open_jackets)
    (a, b) = simulate(only: [], () => {
      tasks.all(() => send("south", "CLOSE ja"), () => send("north", "CLOSE jb"))
    })

    expect (a.starts_with("OK ja closed") and b == "ERR conflict jb waits for ja to be lifted")
      or (b.starts_with("OK jb closed") and a == "ERR conflict ja waits for jb to be lifted")
  })
}

test "a jacket still waits for a closed one after a power failure" {
  with_server(() => {
    prepare(two_open_jackets)
    prepare(["CLOSE ja"])
    expect send("before", "CLOSE jb") == "ERR conflict jb waits for ja to be lifted"
    power_loss()
    start([])
    expect send("after", "CLOSE jb") == "ERR conflict jb waits for ja to be lifted"
    give("after", ["LIFT ja"])
    expect send("after", "CLOSE jb").starts_with("OK jb closed, 1 piece, 80 kg")
  })
}

fn listings() -> Text { "{send("reader", "BONES")}\n{send("reader", "JACKETS")}" }

test "a split survives a power failure, and both halves can then be closed" {
  with_server(() => {
    prepare(femur_jacket)
    prepare(["BONE far 100 200 700,2000 900,2000 900,2100 700,2100", "SPLIT j1 800,0 800,300 j2"])
    shown = ["BONES", "SHOW j1", "SHOW j2"].map(line => send("before", line))
    power_loss()
    start([])
    expect ["BONES", "SHOW j1", "SHOW j2"].map(line => send("after", line)) == shown
    give("after", ["CLOSE j1", "CLOSE j2"])
  })
}

test "neither SEAMS nor a split that's refused breaks a bone or opens a jacket" {
  with_server(() => {
    prepare(femur_jacket)
    before = listings()
    for arguments in [
      "659,0 659,300 j2", "0,30 100,30 j2", "1600,0 1600,300 j2", "800,0 800,9 j1",
    ] {
      expect send("mapper", "SPLIT j1 {arguments}").starts_with("ERR")
      expect listings() == before
    }

    expect send("mapper", "SEAMS j1 660,0 660,300").starts_with("OK 1 seam")
    expect send("mapper", "SEAMS j1").starts_with("OK 3 seams")
    expect listings() == before
  })
}

test "when two consoles split a jacket along one line at once, its bone is broken only once" {
  with_server(() => {
    prepare(femur_jacket)
    replies = simulate(only: [], () => {
      tasks.map_index(2, i => send("crew-{i}", "SPLIT j1 800,0 800,300 k{i}"))
    })

    expect replies.count(reply => reply.starts_with("OK split j1, breaking femur\n")) == 1
    expect replies.has("ERR bad that line leaves nothing on one side")
    expect listings().starts_with("OK 3 pieces") and listings().contains("OK 2 jackets")
  })
}

test "whatever fails, a split is saved whole or not at all" {
  with_server(() => {
    prepare(femur_jacket)
    before = listings()
    reply = simulate(() => send("mapper", "SPLIT j1 500,0 500,300 j2"))

    // The change may still be on its way to disk after its connection is lost.
    _ = tasks.sleep(10s)

    after = send("lab", "BONES")
    was_saved = after.count("in j1") == 2 and after.count("in j2") == 2
    was_dropped = "{after}\n{send("lab", "JACKETS")}" == before
    expect was_saved or (was_dropped and not reply.starts_with("OK"))
    if reply.starts_with("ERR down") { expect was_dropped }
  })
}

fn views_of_ja(connection: Str) -> List<Text> {
  ["JACKETS", "BONES", "SHOW ja", "MAP ja"].map(line => send(connection, line))
}

test "an UNLIFT survives a power failure, and the jacket can be lifted again" {
  with_server(() => {
    prepare(close_ja)
    shown = views_of_ja("before")
    prepare(["LIFT ja"])
    expect send("before", "UNLIFT ja") == ja_closed
    power_loss()
    start([])
    expect views_of_ja("after") == shown
    expect send("after", "LIFT ja") == "OK ja lifted, 1 piece, 80 kg, within the 400 kg limit"
    expect send("after", "unlift JA") == ja_closed
  })
}

test "a LIFT that wasn't the last can be taken back after a restart" {
  with_server(() => {
    prepare(close_ja)
    prepare(["LIFT ja", "BONE c 100 200 5000,0 5600,0 5600,100 5000,100"])
    prepare(["OPEN jc", "ADD jc c", "CLOSE jc", "LIFT jc"])
    power_loss()
    start([])
    expect send("morning", "UNLIFT ja") == ja_closed
    expect send("morning", "JACKETS") == """
      OK 2 jackets
      ja closed, 1 piece, 80 kg, within the 400 kg limit
      jc lifted, 1 piece, 80 kg, within the 400 kg limit
      """
  })
}

test "when a LIFT is taken back just as the dig goes on there, one of the two is refused" {
  with_server(() => {
    prepare(two_open_jackets)
    prepare(["CLOSE ja", "LIFT ja", "BONE deep 600 700 0,-90 400,-90 200,-10", "OPEN jd"])
    (order, refusal) = each(
      ("CLOSE jb", "ERR conflict jb waits for ja to be lifted"),
      ("ADD jd deep", "ERR conflict the trench of jd would cut a, which ja needs"),
      ("BONE rib 100 200 700,0 750,0 750,50", "ERR frozen rib would be within the trench of ja"),
    )
    (unlifting, digging) = simulate(only: [], () => {
      tasks.all(() => send("mapper", "UNLIFT ja"), () => send("crew", order))
    })

    expect (unlifting == ja_closed and digging.starts_with(refusal))
      or (unlifting.starts_with("ERR conflict") and digging.starts_with("OK"))
  })
}

test "an UNLIFT that's refused changes nothing" {
  with_server(() => {
    prepare(close_ja)
    prepare(["LIFT ja", "BONE rib 100 200 700,0 750,0 750,50"])
    shown = views_of_ja("reader")
    expect send("mapper", "UNLIFT ja") == "ERR conflict the trench of ja would cut rib"
    expect views_of_ja("reader") == shown
  })
}
