import /tests/cases { twelve_bits }
import ./habits { Habit }
import ./plain
import ./reading { Reading }

const untrained = Model.untrained(2).into_owned()

// The column before the first reading.
fn blank() -> Column { Column.new(twelve_bits, 4) }

// The column after this one, for a reading whose wire evidence is split evenly between the values.
fn Column.then(self, values: [i32], unlisted: Unlisted = Unlisted {}) -> Column {
  wire_chance = (1.0 - unlisted.wire_chance) / F64(values.size)
  candidates = values.map(value => Candidate { value, wire_chance })
  var next = blank()
  next.step_forward(untrained, self, Listing { candidates, unlisted })
  next
}

fn Column.estimate_so_far(self) -> Estimate {
  var backward = Weights.new(4)
  @start_backward(edit backward)
  @estimate(backward, spelled: 0)
}

test "the reading before breaks a tie" {
  estimate = blank().then([400]).then([912, 400]).estimate_so_far()
  expect estimate.value == 400 and estimate.certainty > 0.999
}

test "the reading after breaks a tie" {
  tied = blank().then([912, 400])
  expect tied.estimate_so_far().certainty == 0.5

  next = tied.then([401])
  var later = Weights.new(4), backward = Weights.new(4)
  next.start_backward(edit later)
  tied.step_backward(untrained, next, later, edit backward)
  expect tied.estimate(backward, spelled: 0).value == 400
    and tied.estimate(backward, spelled: 0).certainty > 0.999
}

test "a lone candidate isn't certain if the search left others out" {
  unlisted = Unlisted { wire_chance: 0.75 }
  expect blank().then([400], unlisted).estimate_so_far().certainty == 0.25
}

test "close values that were left out count against the spelled value's chance too" {
  no_step = untrained.peak(:unknown, 0, 0)
  unlisted = Unlisted { wire_chance: 0.75, near: 0.75 * no_step }
  column = blank().then([400]).then([400], unlisted)
  var backward = Weights.new(4)
  column.start_backward(edit backward)
  estimate = column.estimate(backward, spelled: 400)
  expect estimate.certainty.is_near(0.25, 1.0e-12)
  expect estimate.spelled_certainty == estimate.certainty
}

test "a possible jump stays as a rival anchor" {
  expect blank().anchors(untrained) is (none, none)
  (leader, rival) = blank().then([400]).then([912, 401, 400]).anchors(untrained)
  expect leader == Anchor { value: 400, trend: :steady }
  expect rival == Anchor { value: 912, trend: :leaping }
}

test "a long backward pass doesn't overflow in a state that was ruled out" {
  var columns: List<Column> = [blank().then([400])]
  for at in 0..255 {
    columns.push(columns[at].then([400], Unlisted { wire_chance: 1.0 - 1.0e-9 }))
  }

  var later = Weights.new(4), backward = Weights.new(4)
  columns[255].start_backward(edit backward)
  for at in reverse 0..255 {
    swap(edit later, edit backward)
    columns[at].step_backward(untrained, columns[at + 1], later, edit backward)
  }

  expect columns[0].estimate(backward, spelled: 0).certainty == 1.0
}

test "a span stands for its values, if they're all as likely" {
  sides = each((384, 415), (401, 401), (500, 1011))
  (lowest, highest) = (i32(sides.0), i32(sides.1))
  count = Int(highest) - lowest + 1
  spans = [Span { ..Span.of(1, lowest, highest), wire_chance: 0.5 }]
  var column = blank()
  candidates = [Candidate { value: 300, wire_chance: 0.5 }]
  column.step_forward(untrained, blank(), Listing { candidates, spans })

  // The reading after it is 402.
  next = column.then([402])
  var later = Weights.new(4), backward = Weights.new(4)
  next.start_backward(edit later)
  column.step_backward(untrained, next, later, edit backward)
  steps = List.filled_by(count, at => 402 - lowest - at)
  from_span = steps.sum(step => untrained.peak(:unknown, step, step)) / F64(count)
  from_candidate = untrained.peak(:unknown, 102, 102)
  chance = column.estimate(backward, spelled: 300).spelled_certainty
  expect chance.is_near(from_candidate / (from_candidate + from_span), 1.0e-12)
  expect (1.0 / next.scale).is_near((from_candidate + from_span) / 2.0, 1.0e-12)
}

data Arrival { bits: u8, confidence: [u8; 7] }

test "with every value listed, each one's chance is the full search's, however small" (
  habit: Habit,
  arrivals: [Arrival; 5],
) {
  (format, model) = (Format.even_parity(6), habit.model())
  readings =
    arrivals.map(one => Reading.new(one.bits & 127, one.confidence.map(level => level % 64)))
  var columns: List<Column> = [Column.new(format, 64)]
  for at, reading in readings {
    wire = plain.wire_chances(format, reading)
    candidates =
      List.filled_by(64, value => Candidate { value: i32(value), wire_chance: wire[value] })
    var next = Column.new(format, 64)
    next.step_forward(model, columns[at], Listing { candidates })
    columns.push(next)
  }

  var later = Weights.new(64), backward = Weights.new(64)
  columns[5].start_backward(edit backward)
  for at in reverse 0..5 {
    for value, exact in plain.smoothed_chances(format, model, readings, at) {
      chance = columns[at + 1].estimate(backward, i32(value)).spelled_certainty
      expect (chance - exact).abs() <= 1.0e-9 * exact
    }

    swap(edit later, edit backward)
    columns[at].step_backward(model, columns[at + 1], later, edit backward)
  }
}
