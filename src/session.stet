// The state of one conversation: which commands are allowed when, and what each one replies.
import ./command { Command }
import ./drift { Drift }
import ./references { References }
import ./refusal { Refusal }
import ./scan { Scan }

pub type Next = go_on | close

pub type Session {
  references: References,
  drift: Drift = Drift {},
  scan: Scan? = none,
  line_number: Int = 0,
}
  claim if @scan is some(open) { open.is_for(@references) and identical(open.drift, @drift) }

pub fn Session.new() -> Session { Session { references: References() } }

pub fn Session.handle<E>(edit self, line: [u8], send: fn(Str) fails E) -> Next fails E {
  // A line with no words is only counted. It can't fail, as it could if it sent a reply.
  claim if line.words().list().is_empty() {
    succeeds
      and result is :go_on
      and identical(self, Session { ..old self, line_number: old @line_number + 1 })
  }

  // A valid reference goes after the others, with a tare of 0. Nothing else changes them, but for a
  // new tare between scans.
  claim if old @scan is none
      and command.parse(line) returns :reference(reference)
      and (old @references).accepts(reference) {
    @references.adds(old @references, reference) and reference.tare == 0.0
  } else if old @scan is none
      and command.parse(line) returns :tare(name, rate)
      and (old @references).has(name) {
    @references.sets_tare(old @references, name, rate)
  } else {
    identical(@references, old @references)
  }

  // A drift holds until another replaces it, which can only be between scans.
  claim if old @scan is none and command.parse(line) returns :drift(drift) {
    identical(@drift, drift)
  } else {
    identical(@drift, old @drift)
  }

  // A scan opens if the references allow it. It starts empty, on the grid that was asked for.
  claim if old @scan is none and command.parse(line) returns :scan(grid) {
    if Scan(old @references, grid, old @drift) succeeds {
      @scan is some(open) and open.is_new(grid)
    } else {
      @scan is none
    }
  }

  // A valid spot is added to the scan. Any other leaves it as it was, and so may be sent again.
  claim if succeeds and old @scan is some(earlier) and command.parse(line) returns :spot(spot) {
    @scan is some(open)
      and if earlier.accepts(spot) {
        open.adds(earlier, spot) and open.owes_no_rows()
      } else {
        identical(open, earlier)
      }
  }

  claim if command.parse(line) fails _ { identical(@scan, old @scan) }

  claim if succeeds and old @scan is not none and command.is_spot(line) { result is :go_on }

  // The rows go on from where the last command's stopped, so none is repeated or left out.
  claim before scan.send_row(_, row, _, _) {
    old @scan is some(earlier)
      and row.number == rows_sent(earlier)
      and if command.parse(line) returns :end { earlier.rows.shows(row) }
  }

  claim if succeeds and old @scan is some(earlier) {
    if @scan is some(open) {
      open.rows.next_row == rows_sent(earlier)
    } else {
      send_done.calls.size == 1
    }
  }

  // Only `end` closes a scan or brings `done`, which follows the grid's last row.
  claim if old @scan is not none { (@scan is none) == (command.parse(line) returns :end) }
  claim before send_done(_) {
    command.parse(line) returns :end
      and old @scan is some(earlier)
      and rows_sent(earlier) == earlier.rows.grid.rows
  }

  @line_number += 1
  @run(command.parse(line), send) catch Refusal(refusal) {
    send("error {@line_number} {refusal.message()}\n")

    // One bad spot only leaves a blank. But clients send without waiting for replies, so after any
    // other refusal the spots that follow would be fitted or placed wrongly.
    return if @scan is not none and command.is_spot(line) { :go_on } else { :close }
  }

  :go_on
}

fn Session.run<E>(edit self, take given: Command, send: fn(Str) fails E) fails E | Refusal {
  match take given {
    :reference(reference) => {
      if @scan is not none { fail Refusal.scan_open }
      @references.add(reference)
      send("ok\n")
    }
    :tare(name, rate) => {
      if @scan is not none { fail Refusal.scan_open }
      @references.set_tare(name, rate)
      send("ok\n")
    }
    :drift(drift) => {
      if @scan is not none { fail Refusal.scan_open }
      @drift = drift
      send("ok\n")
    }
    :scan(grid) => {
      if @scan is not none { fail Refusal.scan_open }
      @scan = Scan(@references, grid, @drift)
      send("ok\n")
    }
    :spot(spot) => {
      edit scan = @scan else fail Refusal.no_scan
      scan.record(spot)
      scan.send_rows(send)
    }
    :end => {
      var scan = @scan.take() else fail Refusal.no_scan
      scan.finish()
      scan.send_rows(send)
      send_done(send)
    }
    :blank => {}
  }
}

// This is a function so that a claim can name it.
fn send_done<E>(send: fn(Str) fails E) fails E { send("done\n") }

// How many rows have been sent so far, given the scan as it was before this command.
spec fn rows_sent(earlier: Scan) -> Int { earlier.rows.next_row + scan.send_row.calls.size }
