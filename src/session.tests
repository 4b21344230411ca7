// Checks every reply of drawn conversations against a model that's written from README.md.
import random { Rng }

// These aren't in the order of the alphabet or of their channels, so sorting by either would show.
table Element | channel: Int {
  lead        | 12
  copper      | 20
  mercury     | 4
}

const channels = 32

// What a spot should show: a strength for each element, or 0 for none, and whether it also has a
// peak that no reference explains.
data Paint { strengths: List<Int>, has_stranger: Bool }

type Small = Int where 1 <= it <= 4
type WholePercent = Int where 0 <= it <= 2

// `new_drift` is a limit to send before the scan, though these spots haven't drifted.
data Plan {
  columns: Small,
  rows: Small,
  starts_left: Bool,
  adds_reference: Bool,
  new_drift: WholePercent?,
  changes_tares: Bool,
}

fn counts_text(counts: [Int]) -> Text { counts.map(count => "{count}").join(" ") }

fn reference_line(element: Element) -> Text {
  counts = List.filled_by(channels, channel => if channel == element.channel { 1 } else { 0 })
  "reference {element.name} {counts_text(counts)}"
}

// The scanner adds just what the tares say.
fn Paint.counts(self, dwell: Int, tares: [Int]) -> Text {
  var counts = List.filled(channels, 0)
  for i, strength in @strengths {
    counts[Element.all[i].channel] = (strength + tares[i]) * dwell
  }

  if @has_stranger { counts[28] = 60 }
  counts_text(counts)
}

fn draw_paint(edit rng: Rng, elements: Size) -> Paint {
  Paint {
    strengths: List.filled_by(elements, _ => if rng.chance(0.7) {
      rng.between(1001, 9999)
    } else {
      0
    }),
    has_stranger: rng.chance(0.3),
  }
}

// The row and column of each stop, found by walking over the wall.
fn walk(plan: Plan) -> List<(Int, Int)> {
  var stops = List<(Int, Int)>(), across = List.filled_by(plan.columns, column => column)
  if not plan.starts_left { across.reverse() }
  for row in 0..plan.rows {
    for column in across { stops.push((row, column)) }
    across.reverse()
  }

  stops
}

type Wall { elements: Size, is_following: Bool, cells: List<List<Paint?>>, rows_sent: Int = 0 }

// Returns the lines that are still owed for the rows above `end`.
fn Wall.lines_until(edit self, end: Int) -> Text {
  var text = ""
  for row in @rows_sent..end {
    for i in 0..@elements {
      strengths = @cells[row].map(cell => {
        paint = cell else return "-"
        if paint.strengths[i] == 0 { "nd" } else { "{paint.strengths[i]}" }
      })

      text.add("row {row} {Element.all[i].name} {strengths.join(" ")}\n")
    }

    if @is_following {
      gains: List<Text> = @cells[row].map(cell => if cell is none { "-" } else { "1.0000" })
      text.add("gain {row} {gains.join(" ")}\n")
    }

    marks: List<Text> = @cells[row].map(cell => {
      paint = cell else return "-"
      if paint.has_stranger { "poor" } else { "good" }
    })

    text.add("fit {row} {marks.join(" ")}\n")
  }

  @rows_sent = end
  text
}

type Client {
  session: Session,
  lines_sent: Int = 0,
  is_following: Bool = false,
  tares: List<Int> = [0, 0, 0],
}

fn Client.say(edit self, line: Str) -> (Text, Next) {
  var replies = ""
  @lines_sent += 1
  next = @session.handle(line, reply => replies.add(reply))
  (replies, next)
}

fn Client.expect_refusal(edit self, line: Str, code: Str, expected: Next) {
  (replies, next) = @say(line)
  expect replies.starts_with("error {@lines_sent} {code}: ")
  expect replies.find('\n') == replies.size - 1
  expect next == expected
}

// Sends a spot that has to be refused. Most name a spot that is still to come, and may come later.
fn Client.send_bad_spot(edit self, edit rng: Rng, passed: Int, total: Int) {
  ahead = rng.between(min(passed, total - 1), total - 1)
  counts = draw_paint(edit rng, Element.all.size).counts(1, @tares)
  var faults: List<(Text, Text)> = [
    ("spot {ahead}.0 1 {counts}", "bad_spot"),
    ("spot {ahead} 0 {counts}", "bad_dwell"),
    ("spot {ahead} 1 {counts}x", "bad_spectrum"),
    ("spot {ahead} 1 {counts} 0", "wrong_channels"),
    ("spot -1 1 {counts}", "outside_grid"),
    ("spot {total} 1 {counts}", "outside_grid"),
  ]
  if passed > 0 {
    faults.push(("spot {rng.below(passed)} 1 {counts}", "out_of_order"))
  }

  (line, code) = faults[rng.below(faults.size)]
  @expect_refusal(line, code, :go_on)
}

fn Client.change_tares(edit self, edit rng: Rng, elements: Size) {
  for _ in 0..rng.between(1, 3) {
    i = rng.below(elements)
    @tares[i] = if rng.chance(0.2) { 0 } else { rng.between(1, 1_000_000) }
    expect @say("tare {Element.all[i].name} {@tares[i]}") == ("ok\n", :go_on)
  }
}

fn Client.scan(edit self, edit rng: Rng, plan: Plan, elements: Size) {
  side = if plan.starts_left { "left" } else { "right" }
  expect @say("scan {plan.columns} {plan.rows} {side}") == ("ok\n", :go_on)

  stops = walk(plan)
  skip_chance = rng.float().powi(2)
  cells = List.filled(plan.rows, List<Paint?>.filled(plan.columns, none))
  var wall = Wall { elements, is_following: @is_following, cells }, passed = 0
  for number, (row, column) in stops {
    while rng.chance(0.4) { @send_bad_spot(edit rng, passed, stops.size) }
    if rng.chance(skip_chance) { continue }

    paint = draw_paint(edit rng, elements)
    dwell = rng.between(100, 3600)
    wall.cells[row][column] = paint
    passed = number + 1
    due = wall.lines_until(if stops.get(passed) is some(next) { next.0 } else { plan.rows })
    expect @say("spot {number} {dwell} {paint.counts(dwell, @tares)}") == (due, :go_on)
  }

  while rng.chance(0.4) { @send_bad_spot(edit rng, passed, stops.size) }
  expect @say("end") == ("{wall.lines_until(plan.rows)}done\n", :go_on)
}

test "each reply is the model's, through skips, refusals, tares and several scans" (
  plans: [Plan; 3],
  seed: u64,
) {
  var rng = random.new(seed), client = Client { session: Session() }, elements = 0
  for plan in plans {
    if plan.new_drift is some(percent) {
      expect client.say("drift {percent}") == ("ok\n", :go_on)
      client.is_following = percent > 0
    }

    if elements == 0 or plan.adds_reference {
      expect client.say(reference_line(Element.all[elements])) == ("ok\n", :go_on)
      elements += 1
    }

    if plan.changes_tares { client.change_tares(edit rng, elements) }
    client.scan(edit rng, plan, elements)
  }

  client.expect_refusal("end", "no_scan", :close)
}

test "during a scan, any refusal but a spot's closes the connection" {
  var client = Client { session: Session() }
  for line in [reference_line(:lead), "scan 2 2 left"] {
    expect client.say(line) == ("ok\n", :go_on)
  }

  (line, code) = each(
    (reference_line(:copper), "scan_open"),
    ("reference copper 1", "bad_spectrum"),
    ("scan 0 0 left", "bad_grid"),
    ("drift 0", "scan_open"),
    ("drift 3", "bad_drift"),
    ("tare lead 0", "scan_open"),
    ("tare lead -1", "bad_tare"),
    ("spots 0 1", "bad_command"),
    (" .", "bad_command"),
  )
  client.expect_refusal(line, code, :close)
}
