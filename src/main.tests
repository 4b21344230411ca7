// These tests run the real main on a simulated network and clock.
import random { Rng }
import server/scenarios { checkpoint, send_sigterm, write_bytes }

const lead = "reference Pb 0 0 0 1 2 1 0 0 0 0 0 0 0 0 0 0\n"

// A one-second spot with 400 counts of lead for each coat, on a flat background.
fn spot(number: Int, coats: Int) -> Text {
  side = 10 + 100 * coats
  "spot {number} 1 10 10 10 {side} {10 + 200 * coats} {side}{" 10".repeat(10)}\n"
}

// Lead's two peaks, with 800 counts between them, on a flat background.
fn two_peaks(background: Int) -> Text {
  counts = [0, 0, 100, 200, 100, 0, 0, 0, 0, 100, 200, 100, 0, 0, 0, 0]
  counts.map(count => "{count + background}").join(" ")
}

fn one_channel(count: Int) -> Text { "0 0 0 0 {count}{" 0".repeat(11)}" }

fn with_server(scenario: fn()) {
  scenarios.run(main, settings: ["--listen", "127.0.0.1:8090"], scenario)
}

// Sends text on the named connection, which stays open, and returns what arrives within a second.
fn send(connection: Str, text: Str) -> Text {
  write_bytes(connection, text, 1s).bytes().utf8_lossy()
}

fn expect_last_words(connection: Str, text: Str, expected: Str) {
  reply = write_bytes(connection, text, 1s)
  expect reply.bytes().utf8_lossy() == expected
  expect reply.is_closed()
}

test "each connection has its own references" with scenarios {
  with_server(() => {
    expect send("a", lead) == "ok\n"
    expect send("b", lead) == "ok\n"
    expect_last_words(
      "a",
      lead,
      "error 2 duplicate_name: there is already a reference with that name\n",
    )
  })
}

test "a line that isn't a command closes the connection" with scenarios {
  with_server(() => {
    expect_last_words("a", "hello\n{lead}", "error 1 bad_command: that isn't a command\n")
    expect_last_words("b", "1 ".repeat(50_000), "bye too_long\n")
  })
}

test "blank lines get no reply and lose no row, but count as lines" with scenarios {
  with_server(() => {
    counts = two_peaks(background: 20)
    opening = "\nreference Pb {two_peaks(background: 0)}\nscan 2 1 left\n"
    expect send("a", "{opening}spot 0 1 {counts}\n\n \t\r\n") == "ok\nok\n"
    expect send("a", "spot 0 1 {counts}\nspot 1 1 {counts}\nend\n").lines() == [
      "error 7 out_of_order: the probe has passed spot 0",
      "row 0 Pb 800.0 800.0",
      "fit 0 good good",
      "done",
    ]
  })
}

test "after a blank line, one that isn't a command still closes the connection" with scenarios {
  with_server(() => {
    expect_last_words(
      "a",
      "reference Pb {two_peaks(background: 0)}\nscan 2 1 left\n\nhello\n",
      "ok\nok\nerror 4 bad_command: that isn't a command\n",
    )
  })
}

fn draw_blank_line(edit rng: Rng) -> Text {
  spaces = List.filled_by(rng.below(4), _ => [" ", "\t", "\r"][rng.below(3)])
  "{spaces.join("")}\n"
}

// Two scans with skipped and refused spots. Somewhere among them is a line that isn't a command.
fn draw_conversation(edit rng: Rng) -> List<Text> {
  var lines: List<Text> = [lead]
  for _ in 0..2 {
    lines.push("scan 2 3 left\n")
    for number in 0..rng.below(7) { lines.push(spot(number + rng.below(3), rng.below(3))) }
    lines.push("end\n")
  }

  lines.insert(rng.between(0, lines.size), " hello\n")
  lines
}

test "blank lines anywhere change no reply but for an error's line number" (seed: u64)
    with scenarios {
  with_server(() => {
    var rng = random.new(seed), blanks = 0
    for i, line in draw_conversation(edit rng) {
      before = List.filled_by(rng.below(3), _ => draw_blank_line(edit rng))
      after = List.filled_by(rng.below(3), _ => draw_blank_line(edit rng))
      plain = write_bytes("plain", line, 1s)
      spaced = write_bytes("spaced", "{before.join("")}{line}{after.join("")}", 1s)

      number = i + 1 + blanks + before.size
      expect spaced.bytes().utf8_lossy()
        == plain.bytes().utf8_lossy().replace("error {i + 1} ", "error {number} ")
      expect spaced.is_closed() == plain.is_closed()
      if plain.is_closed() { break }
      blanks += before.size + after.size
    }
  })
}

test "a line may have 90,368 bytes" with scenarios {
  with_server(() => {
    expect send("a", "{lead.trim().pad_end(90_368)}\n") == "ok\n"
    expect_last_words("b", "{lead.trim().pad_end(90_369)}\n", "bye too_long\n")
  })
}

test "a line may end in CR LF" with scenarios {
  with_server(() => {
    lines = [
      "reference Pb {two_peaks(background: 0)}",
      "scan 2 1 right",
      "spot 0 1 {two_peaks(background: 20)}",
      "end\r\n",
    ]
    expect send("a", lines.join("\r\n")) == "ok\nok\nrow 0 Pb - 800.0\nfit 0 - good\ndone\n"
  })
}

test "a row is sent as soon as the probe has passed it" with scenarios {
  with_server(() => {
    expect send("a", "{lead}scan 2 3 right\n{spot(0, 1)}") == "ok\nok\n"
    expect send("a", spot(1, 2)) == "row 0 Pb 800.0 400.0\nfit 0 good good\n"
    expect send("a", spot(2, 0)) == ""
    expect send("a", spot(4, 3)) == "row 1 Pb nd -\nfit 1 good -\n"
    expect send("a", "end\n") == "row 2 Pb - 1200\nfit 2 - good\ndone\n"

    // The references last for the next scan.
    expect send("a", "scan 1 1 left\n{spot(0, 1)}end\n") == "ok\nrow 0 Pb 400.0\nfit 0 good\ndone\n"
  })
}

test "a grid's last spot doesn't end its scan" with scenarios {
  with_server(() => {
    opening = "reference Pb {two_peaks(background: 0)}\nscan 1 1 left\n"
    expect_last_words(
      "a",
      "{opening}spot 0 1 {two_peaks(background: 20)}\nscan 1 1 left\n",
      "ok\nok\nrow 0 Pb 800.0\nfit 0 good\nerror 4 scan_open: end this scan first\n",
    )
  })
}

test "nine counts are undetected, and ten are detected however long they took" with scenarios {
  with_server(() => {
    lines = [
      "reference Fe {one_channel(1)}",
      "scan 4 1 left",
      "spot 0 1 {one_channel(0)}",
      "spot 1 1 {one_channel(9)}",
      "spot 2 1 {one_channel(10)}",
      "spot 3 3600 {one_channel(10)}",
      "end\n",
    ]
    expect send("a", lines.join("\n"))
      == "ok\nok\nrow 0 Fe nd nd 10.00 0.002778\nfit 0 good good good good\ndone\n"
  })
}

test "an empty reference, a long name or a 65th reference closes the connection" with scenarios {
  with_server(() => {
    expect_last_words(
      "empty",
      "reference Fe {one_channel(0)}\n",
      "error 1 empty_reference: every count is zero\n",
    )
    expect_last_words(
      "long",
      "reference {"x".repeat(65)} {one_channel(1)}\n",
      "error 1 bad_name: a name is one short word of printable UTF-8\n",
    )
    expect_last_words(
      "many",
      List.filled_by(65, i => "reference E{i} {one_channel(1)}\n").join(""),
      "{"ok\n".repeat(64)}error 65 too_many_references: the limit is 64\n",
    )
  })
}

test "a reference's background adds nothing to a strength" with scenarios {
  with_server(() => {
    lines = [
      "reference Pb {two_peaks(background: each(0, 50, 450))}",
      "reference As 0 0 2 4 2{" 0".repeat(11)}",
      "scan 3 1 left",
      "spot 0 1 {two_peaks(background: 20)}",
      "spot 1 1 20 20 320 620 320 20 20 20 20 120 220 120 20 20 20 20",
      "spot 2 1{" 20".repeat(16)}",
      "end\n",
    ]
    expect send("a", lines.join("\n"))
      == "ok\nok\nok\nrow 0 Pb 800.0 800.0 nd\nrow 0 As nd 800.0 nd\nfit 0 good good good\ndone\n"
  })
}

test "a reference's background doesn't hide counts that nothing explains" with scenarios {
  with_server(() => {
    thousands = [100, 100, 125, 150, 125, 100, 100, 100, 100, 125, 150, 125, 100, 104, 100, 100]
    reference = "reference Pb {two_peaks(background: each(0, 450))}\n"
    expect send("a", "{reference}scan 1 1 left\n") == "ok\nok\n"
    expect send("a", "spot 0 1{thousands.map(count => " {count}000").join("")}\n").lines()[1]
      == "fit 0 poor"
  })
}

test "a reference that is all background is refused by name" with scenarios {
  with_server(() => {
    expect_last_words(
      "a",
      "reference Pb {two_peaks(background: 0)}\nreference Wall{" 20".repeat(16)}\nscan 1 1 left\n",
      "ok\nok\nerror 3 indistinct_references: too like the other references or the background: Wall\n",
    )
  })
}

// With a cut of 1,000, these are lead at gains of 1.001 and 0.999.
const up = "20 20 20 120 220 120 20 20 20 20 120 220 120 20 20 20"
const down = "20 120 220 120 20 20 20 20 120 220 120 20 20 20 20 20"

fn rounded_within_a_percent(line: Str) -> Text {
  words: List<Text> = line.split(' ').map(word => {
    number = word.to_float() else return word
    near = [400.0, 800.0].first_where(round => (number / round - 1.0).abs() < 0.01) else return word
    near.to_fixed(1)
  })

  words.join(" ")
}

test "each spot has its own gain, and a bare one has the last along the path" with scenarios {
  with_server(() => {
    lines = [
      "reference Pb {two_peaks(background: 0)}",
      "drift 0.2 1000",
      "scan 3 2 left",
      "spot 0 1 {two_peaks(background: 20)}",
      "spot 1 1 {down}",
      "spot 2 1 {up}",
      "spot 4 1{" 20".repeat(16)}",
      "spot 5 2 {down}",
      "end\n",
    ]
    replies = send("a", lines.join("\n")).lines().map(line => rounded_within_a_percent(line))
    expect replies == [
      "ok",
      "ok",
      "ok",
      "row 0 Pb 800.0 800.0 800.0",
      "gain 0 1.0000 0.9990 1.0010",
      "fit 0 good good good",
      "row 1 Pb 400.0 nd -",
      "gain 1 0.9990 1.0010 -",
      "fit 1 good good -",
      "done",
    ]
  })
}

test "no gain is kept from a poor spot, a refused one or an earlier scan" with scenarios {
  with_server(() => {
    bare = " 20".repeat(16)
    lines = [
      "drift 0.2 1000",
      "reference Pb {two_peaks(background: 0)}",
      "scan 3 1 left",
      "spot 0 1 {up}",
      "spot 1 1 20 120 220 120 20 20 20 20 120 220 120 20 20 900 20 20",
      "spot 1 1 {down}",
      "spot 2 1{bare}",
      "end\n",
    ]
    reply = send("a", lines.join("\n"))
    expect reply.lines() is ["ok", "ok", "ok", error, _, gains, "fit 0 good poor good", "done"]
      and error.starts_with("error 6 out_of_order: ")
      and gains.words().list() is ["gain", "0", "1.0010", _, "1.0010"]

    expect send("a", "scan 1 1 left\nspot 0 1{bare}\nend\n")
      == "ok\nrow 0 Pb nd\ngain 0 1.0000\nfit 0 good\ndone\n"
    expect send("a", "drift 0\nscan 1 1 left\nspot 0 1 {two_peaks(background: 20)}\nend\n")
      == "ok\nok\nrow 0 Pb 800.0\nfit 0 good\ndone\n"
  })
}

test "a cut alone brings no line of gains, and a reference may be named fit" with scenarios {
  with_server(() => {
    lines = [
      "reference fit {two_peaks(background: 0)}",
      "tare fit 300",
      "drift 0 50",
      "scan 1 1 left",
      "spot 0 1 {two_peaks(background: 20)}",
      "end\n",
    ]
    expect send("a", lines.join("\n")) == "ok\nok\nok\nok\nrow 0 fit 500.0\nfit 0 good\ndone\n"
  })
}

test "a bad drift closes the connection" with scenarios {
  with_server(() => {
    expect_last_words(
      "a",
      "drift{each("", " 2.1", " -1", " nan", " 1 0.5", " 1 8193", " 1 0 0")}\n",
      "error 1 bad_drift: expected 0 to 2 percent, then maybe 0 to 8192 channels\n",
    )
  })
}

test "a tare comes off the counts per second, however long the spot lasts" with scenarios {
  with_server(() => {
    counts = two_peaks(background: 20)
    expect send("a", "reference Pb {two_peaks(background: 0)}\ntare Pb 50\nscan 2 2 left\n")
      == "ok\nok\nok\n"
    expect send("a", "spot 0 1 {counts}\nspot 1 2 {counts}\nspot 2 0.5 {counts}\nend\n")
      == "row 0 Pb 750.0 350.0\nfit 0 good good\nrow 1 Pb - 1550\nfit 1 - good\ndone\n"
  })
}

test "each reference has its own tare, until another replaces it" with scenarios {
  with_server(() => {
    both = "20 20 320 620 320 20 20 20 20 120 220 120 20 20 20 20"
    scan = "scan 1 1 left\nspot 0 1 {both}\nend\n"
    expect send("a", "reference Pb {two_peaks(background: 0)}\ntare Pb 25\n") == "ok\nok\n"
    expect send("a", "reference As 0 0 100 200 100{" 0".repeat(11)}\n") == "ok\n"
    expect send("a", scan) == "ok\nrow 0 Pb 775.0\nrow 0 As 800.0\nfit 0 good\ndone\n"

    expect send("a", "tare As 100.5\ntare Pb 200\n") == "ok\nok\n"
    expect send("a", scan) == "ok\nrow 0 Pb 600.0\nrow 0 As 699.5\nfit 0 good\ndone\n"

    expect send("a", "tare Pb 0\n") == "ok\n"
    expect send("a", scan) == "ok\nrow 0 Pb 800.0\nrow 0 As 699.5\nfit 0 good\ndone\n"
  })
}

test "a strength is rounded only after its tare is off" with scenarios {
  with_server(() => {
    expect send("a", "reference Pb {two_peaks(background: 0)}\n") == "ok\n"
    cases = [("0", "0.75", "1067"), ("100", "0.75", "966.7"), ("1000000", "0.0005", "600000")]
    for (tare, dwell, strength) in cases {
      expect send("a", "tare Pb {tare}\nscan 1 1 left\n") == "ok\nok\n"
      expect send("a", "spot 0 {dwell} {two_peaks(background: 20)}\nend\n")
        == "row 0 Pb {strength}\nfit 0 good\ndone\n"
    }
  })
}

test "a tare comes off drifted and poor spots, and only on its own connection" with scenarios {
  with_server(() => {
    opening = "reference Pb {two_peaks(background: 0)}\ndrift 0.2 1000\n"
    expect send("plain", opening) == "ok\nok\n"
    expect send("tared", "{opening}tare Pb 50\n") == "ok\nok\nok\n"

    stray = "20 120 220 120 20 20 20 20 120 220 120 20 20 900 20 20"
    scan = "scan 2 1 left\nspot 0 1 {up}\nspot 1 1 {stray}\nend\n"
    rest = "gain 0 1.0010 0.9989\nfit 0 good poor\ndone\n"
    expect send("tared", scan) == "ok\nrow 0 Pb 751.1 760.8\n{rest}"
    expect send("plain", scan) == "ok\nrow 0 Pb 801.1 810.8\n{rest}"
  })
}

test "a tare that's malformed, unknown or during a scan closes the connection" with scenarios {
  with_server(() => {
    for words in ["", " Pb", " Pb -1", " Pb nan", " Pb 1000001", " Pb 5 5", " Fe x"] {
      expect_last_words(
        "bad{words}",
        "{lead}tare{words}\n",
        "ok\nerror 2 bad_tare: expected a name, then 0 to 1000000 counts a second\n",
      )
    }

    expect_last_words(
      "unknown",
      "{lead}tare pb 5\n",
      "ok\nerror 2 unknown_name: there is no reference with that name\n",
    )
    for name in ["Pb", "Fe"] {
      expect_last_words(
        "late {name}",
        "{lead}scan 1 1 left\ntare {name} 5\n",
        "ok\nok\nerror 3 scan_open: end this scan first\n",
      )
    }
  })
}

test "scans that run at the same time each get their own map" with scenarios {
  with_server(() => {
    simulate(only: [], () => {
      maps = tasks.map_index(3, client => {
        lines = [lead, "scan 2 2 left\n", spot(0, client + 3), spot(2, client + 6), "end\n"]
        lines.map(line => send("client {client}", line)).join("")
      })

      for client, map in maps {
        expect map.lines() == [
          "ok",
          "ok",
          "row 0 Pb {400 * (client + 3)} -",
          "fit 0 good -",
          "row 1 Pb - {400 * (client + 6)}",
          "fit 1 - good",
          "done",
        ]
      }
    })
  })
}

test "a bad spot is reported and stays blank, and the scan goes on" with scenarios {
  with_server(() => {
    spots = "{spot(1, 1)}{spot(1, 2)}{spot(0, 2)}{spot(4, 2)}spot 2 0 1\n{spot(3, 3)}"
    expect send("a", "{lead}scan 4 1 left\n{spots}end\n").lines()[2..] == [
      "error 4 out_of_order: the probe has passed spot 1",
      "error 5 out_of_order: the probe has passed spot 1",
      "error 6 outside_grid: the spots are numbered 0 to 3",
      "error 7 bad_dwell: expected 0.000001 to 3600 seconds",
      "row 0 Pb - 400.0 - 1200",
      "fit 0 - good - good",
      "done",
    ]
  })
}

test "a malformed spot is told what's wrong with it, and may be sent again" with scenarios {
  with_server(() => {
    counts = two_peaks(background: 20)
    opening = "reference Pb {two_peaks(background: 0)}\nscan 1 1 left\n"
    spots = "spot x 1 {counts}\nspot 0 1 5\nspot 0 1 {counts} 20\nspot 0 2 {counts}\n"
    expect send("a", "{opening}{spots}end\n").lines() == [
      "ok",
      "ok",
      "error 3 bad_spot: expected a spot number, a time and the counts",
      "error 4 bad_spectrum: expected 16 to 8192 whole 32-bit counts",
      "error 5 wrong_channels: the references have 16 channels",
      "row 0 Pb 400.0",
      "fit 0 good",
      "done",
    ]
  })
}

test "a command at the wrong time closes the connection" with scenarios {
  with_server(() => {
    expect_last_words("a", each(spot(0, 1), "end\n"), "error 1 no_scan: no scan is open\n")
    expect_last_words(
      "b",
      "scan 1 1 left\n",
      "error 1 no_references: send a reference before the scan\n",
    )
    expect_last_words(
      "c",
      "{lead}scan 1 1 left\n{each(lead, "scan 2 2 left\n", "drift 1\n")}",
      "ok\nok\nerror 3 scan_open: end this scan first\n",
    )
  })
}

test "a scan waits while the probe stays an hour at a spot" with scenarios {
  with_server(() => {
    expect send("a", "{lead}scan 1 1 left\n") == "ok\nok\n"
    _ = tasks.sleep(61m)
    expect send("a", spot(0, 1)) == "row 0 Pb 400.0\nfit 0 good\n"
    _ = tasks.sleep(121m)
    expect_last_words("a", "", "bye idle\n")
  })
}

test "a shutdown doesn't wait for an idle client" with scenarios {
  with_server(() => {
    expect send("a", lead) == "ok\n"
    since = checkpoint()
    send_sigterm()
    expect since.exit_codes() == [0]
    expect checkpoint().at - since.at < 1000
    expect_last_words("a", "", "bye shutting_down\n")
  })
}
