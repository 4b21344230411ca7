// Checks the built server over real sockets. PROGRAM is its path, and PORT is a free port.
import exec
import net
import settings
import tasks
import unix

fn main() {
  program = Env.get("PROGRAM") else panic("PROGRAM isn't set")
  port = settings.port("PORT") else panic("PORT isn't set")
  command = exec.any_program(program, ["--listen", "127.0.0.1:{port}"])
  :started(server) = exec.start(command, exec.Start { output: :pipe, error: :inherit })
    else panic("the server didn't start")
  if Exec.stream(server, :output)?.next() is none { panic("the server didn't start") }

  _ = tasks.map_index(8, client => scan_the_largest_spectra(port, element: 9 * client))
  scan_the_largest_grid(port)
  follow_the_widest_drift(port)
  tare_every_reference(port)
  leave_the_last_line_unfinished(port)

  // On Windows, :term is a kill.
  stopped = exec.stop(server, :term, 10s)
  if stopped is not :exited(0) and Process.system() is not :windows {
    panic("the server didn't stop cleanly")
  }
}

// There are 64 references of 8,192 channels, and the widest row. Its last spot has the longest
// line: one element's peak reaches the largest count, on a background of ten digits. The references
// of every other client stand on a slope, so their peaks have to be searched for.
fn scan_the_largest_spectra(port: net.Port, element: Int) {
  var request = "", expected = "ok\n".repeat(65)
  blanks = " -".repeat(9999)
  for i in 0..64 {
    counts = one_peak(i, peak: 4_294_967_295, floor: 0, slope: element % 2 * 100_000)
    request.add("reference E{i}{counts}\n")
    expected.add("row 0 E{i}{blanks} {if i == element { "1000000" } else { "nd" }}\n")
  }

  request.add("scan 10000 1 left\n")
  request.add("spot 9999 3000{one_peak(element, peak: 4_294_967_295, floor: 1_294_967_295)}\nend\n")
  check(port, request, "{expected}fit 0{blanks} good\ndone\n")
}

fn one_peak(element: Int, peak: Int, floor: Int, slope: Int = 0) -> Text {
  top = 128 * element + 64
  List.filled_by(8192, i => " {if i == top { peak } else { floor + slope * i }}").join("")
}

// With the largest cut, 2% is over 300 channels, and each peak has just one. The spot's is 8
// channels above the last reference's. Others explain it too, at gains that are further from 1.
fn follow_the_widest_drift(port: net.Port) {
  var request = "drift 2 8192\n", expected = "ok\n".repeat(66)
  for i in 0..64 {
    request.add("reference E{i}{one_peak(i, peak: 1, floor: 0)}\n")
    expected.add("row 0 E{i} {if i == 63 { "1000" } else { "nd" }}\n")
  }

  stretched = "{" 0".repeat(8136)} 2998530 1470{" 0".repeat(54)}"
  request.add("scan 1 1 left\nspot 0 3000{stretched}\nend\n")
  check(port, request, "{expected}gain 0 1.0005\nfit 0 good\ndone\n")
}

// Every element brings a million counts a second for an hour. The first has the largest tare, which
// leaves nothing, and each of the others has 1,000 less than the one before.
fn tare_every_reference(port: net.Port) {
  var request = "", expected = "ok\n".repeat(129)
  for i in 0..64 {
    request.add("reference E{i}{one_peak(i, peak: 1, floor: 0)}\n")
    request.add("tare E{i} {1_000_000 - 1000 * i}\n")
    expected.add("row 0 E{i} {if i == 0 { "nd" } else { "{1000 * i}" }}\n")
  }

  counts = "{" 0".repeat(64)} 3600000000{" 0".repeat(63)}".repeat(64)
  request.add("scan 1 1 left\nspot 0 3600{counts}\nend\n")
  check(port, request, "{expected}fit 0 good\ndone\n")
}

// The first two rows are measured, and the strengths count up along the probe's path. The other
// 9,998 rows are skipped.
fn scan_the_largest_grid(port: net.Port) {
  var request = "reference Pb 0 0 0 0 1{" 0".repeat(11)}\nscan 10000 10000 right\n"
  for spot in 0..20_000 {
    request.add("spot {spot} 1 0 0 0 0 {1000 + spot}{" 0".repeat(11)}\n")
  }

  leftward = List.filled_by(10_000, column => " {10_999 - column}").join("")
  rightward = List.filled_by(10_000, column => " {11_000 + column}").join("")
  good = " good".repeat(10_000)
  blanks = " -".repeat(10_000)
  var expected = "ok\nok\nrow 0 Pb{leftward}\nfit 0{good}\nrow 1 Pb{rightward}\nfit 1{good}\n"
  for row in 2..10_000 { expected.add("row {row} Pb{blanks}\nfit {row}{blanks}\n") }
  check(port, "{request}end\n", "{expected}done\n")
}

// The `end` has no line ending, so it's dropped, and the row is lost. This needs a real socket,
// which can close just its sending side.
fn leave_the_last_line_unfinished(port: net.Port) {
  lines = [
    "reference Pb 0 0 1 2 1 0 0 0 0 1 2 1 0 0 0 0",
    "scan 2 1 right",
    "spot 0 1 20 20 120 220 120 20 20 20 20 120 220 120 20 20 20 20",
    "end",
  ]
  client = net.connect("127.0.0.1", port)
  client.add(lines.join("\r\n").bytes)
  Net.shutdown(client)

  var reply = List<u8>()
  while client.next() is some(part) { reply.extend(part) }
  if reply != "ok\nok\n".bytes { panic("an unfinished line changed the replies") }
}

// Reads while it sends, as a client has to.
fn check(port: net.Port, request: Str, expected: Str) {
  client = net.connect("127.0.0.1", port)
  _ = tasks.all(
    () => client.add(request.bytes),
    () => {
      var at = 0
      while at < expected.size {
        part = client.next() else panic("the reply ended after {at} bytes")
        if not expected.bytes[at..].starts_with(part) {
          panic("the reply is wrong after byte {at}")
        }

        at += part.size
      }
    },
  )
}
