// Decodes a pack of four cells as their readings arrive. Cell 2 jumps by 16 degrees partway
// through, which is just what one flipped bit would look like, and goes on to pass 50 degrees.

import random

import cellmend { Decoded, Decoder, Format, Limits, Model, Options, Report }
import ./rig { Wire, counts_per_degree }

const cells = 4
const samples = 5000
const faulty_cell = 2
const fault_at = 3000

// The test plan allows 15 to 50 degrees, and two readings in a row outside that.
const lower_limit = 240
const upper_limit = 800
const allowance = 2

fn main() {
  var rng = random.new(1)

  // Twelve data bits share one parity bit. The model has only seen a healthy cell.
  format = Format.even_parity(12)
  model = Model.learn([rig.healthy_cell(edit rng, samples)])

  var truth = List.filled_by(cells, _ => rig.healthy_cell(edit rng, samples))
  for edit value in truth[faulty_cell][fault_at..] { value += 256 }
  wire = Wire { noise: 0.4, burst_noise: 0.8 }
  arrivals = truth.map(values => wire.carry(edit rng, format, values))

  // Each cell has its own decoder, and they share the model.
  options = Options { limits: Limits.new(lower_limit, upper_limit), allowance }
  var decoders = List.filled(cells, Decoder.new(format, model, options))
  var results = List.filled(cells, List<Decoded>())
  for sample in 0..samples {
    for cell, edit decoder in decoders {
      if decoder.push(arrivals[cell][sample]) is some(decoded) { results[cell].push(decoded) }
    }
  }

  for cell, edit decoder in decoders {
    while decoder.drain() is some(decoded) { results[cell].push(decoded) }
  }

  Console.print("cell  received  repaired  doubtful  wrong before  wrong after")
  for cell in 0..cells { print_totals(cell, format, truth[cell], results[cell]) }

  Console.print("\ncell  within   above   below  unsure  first breach  first concern  outcome")
  for cell, decoder in decoders { print_report(cell, decoder.report()) }

  Console.print("\nCell {faulty_cell} around its fault, in degrees Celsius:")
  Console.print("sample     true  arrived  decoded  mark")
  for sample in fault_at - 4..fault_at + 5 {
    decoded = results[faulty_cell][sample]
    values = [truth[faulty_cell][sample], format.value_of(decoded.original.bits), decoded.value]
    degrees = values.map(value => (F64(value) / counts_per_degree).to_fixed(2).pad_start(9))
    Console.print("{padded(sample, 6)}{degrees.join("")}  {decoded.mark}")
  }
}

fn print_totals(cell: Int, format: Format, truth: [i32], results: [Decoded]) {
  var wrong_before = 0, wrong_after = 0
  for sample, decoded in results {
    wrong_before += Int(format.value_of(decoded.original.bits) != truth[sample])
    wrong_after += Int(decoded.value != truth[sample])
  }

  marks = cellmend.Mark.all.map(mark => padded(results.count(one => one.mark == mark), 10)).join("")
  Console.print("{padded(cell, 4)}{marks}{padded(wrong_before, 14)}{padded(wrong_after, 13)}")
}

fn print_report(cell: Int, report: Report) {
  counts = [report.within, report.above, report.below, report.unsure].map(count => padded(count, 8))
  runs = position(report.first_breach).pad_start(14) + position(report.first_concern).pad_start(15)
  Console.print("{padded(cell, 4)}{counts.join("")}{runs}  {report.outcome}")
}

fn position(sample: Int?) -> Text {
  if sample is some(at) { "{at}" } else { "none" }
}

fn padded(number: Int, width: Size) -> Text { "{number}".pad_start(width) }
