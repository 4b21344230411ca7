// The state of one conversation: which commands are allowed when, and what each one replies.
import ./command { Command }
import ./references { References }
import ./refusal { Refusal }
import ./scan { Scan }

pub type Next = go_on | close

pub type Session { references: References, scan: Scan? = none, line_number: Int = 0 }
  claim if @scan is some(scan) { scan.is_for(@references) }

pub fn Session.new() -> Session { Session { references: References() } }

pub fn Session.handle<E>(edit self, line: [u8], send: fn(Str) fails E) -> Next fails E {
  // A scan starts empty, on the grid that was asked for.
  claim if old @scan is none and command.parse(line) returns :scan(grid) and @scan is some(scan) {
    scan.is_new(grid)
  }

  // A valid spot is added to the scan. Any other leaves it as it was, and so may be sent again.
  claim if succeeds and old @scan is some(earlier) and command.parse(line) returns :spot(spot) {
    @scan is some(scan)
      and if earlier.accepts(spot) { scan.adds(earlier, spot) } else { identical(scan, earlier) }
  }

  claim if command.parse(line) fails _ {
    identical(@scan, old @scan) and identical(@references, old @references)
  }

  claim if succeeds and old @scan is not none and command.is_spot(line) { result is :go_on }

  @line_number += 1
  @run(command.parse(line), send) catch Refusal(refusal) {
    send("error {@line_number} {refusal.message()}\n")

    // One bad spot only leaves a blank. But clients send without waiting for replies, so after any
    // other refusal the spots that follow would be fitted or placed wrongly.
    return if @scan is not none and command.is_spot(line) { :go_on } else { :close }
  }

  :go_on
}

fn Session.run<E>(edit self, take given: Command, send: fn(Str) fails E) fails E | Refusal {
  match take given {
    :reference(reference) => {
      if @scan is not none { fail Refusal.scan_open }
      @references.add(reference)
      send("ok\n")
    }
    :scan(grid) => {
      if @scan is not none { fail Refusal.scan_open }
      @scan = Scan(@references, grid)
      send("ok\n")
    }
    :spot(spot) => {
      edit scan = @scan else fail Refusal.no_scan
      scan.record(spot)
      scan.send_rows(send)
    }
    :end => {
      var scan = @scan.take() else fail Refusal.no_scan
      scan.finish()
      scan.send_rows(send)
      send("done\n")
    }
  }
}
