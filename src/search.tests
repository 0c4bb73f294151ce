import /tests/cases { sent, twelve_bits }

fn steady_at(value: i32) -> Anchor { Anchor { value, trend: :steady } }

fn Search.values(self) -> List<i32> { @found().map(candidate => candidate.value) }

test "the wire's favorite is listed, however far it is from the anchors" {
  var search = Search.new(twelve_bits, 4)
  reading = sent(3000, 12)
  plan = Plan { leader: steady_at(400), others: [steady_at(100), steady_at(900)] }
  search.run(Model.untrained(2), reading, plan)
  expect search.values()[0] == 3000
}

test "a clear reading that fits its anchor needs one candidate" {
  format = Format.crc(12, 0b1011)
  var search = Search.new(format, 8)
  reading = sent(400, 25, format: format)
  search.run(Model.untrained(2), reading, Plan { leader: steady_at(400) })
  expect search.values() == [400]
}

test "a lost reading gets values around each anchor" {
  var search = Search.new(Format.even_parity(31, is_signed: true), 8)
  plan = Plan { leader: steady_at(0), others: [steady_at(-70_000), none] }
  search.run(Model.untrained(2), Reading.lost(32), plan)
  for value in [i32(-1), 0, 1, -70_000] { expect search.values().has(value) }
}

test "in a learned rise, it looks above an earlier reading and below a later one" {
  rise = Model.learn([List.filled_by(1000, i => i32(3 * i))])
  (is_later, expected) = each((false, 503), (true, 497))
  anchor = Anchor { value: 500, trend: :unknown, is_later }
  var search = Search.new(twelve_bits, 4)
  search.run(rise, Reading.lost(13), Plan { leader: none, others: [anchor, none] })
  expect search.values().has(i32(expected))
}

test "candidates are few and distinct, and nothing goes uncounted" (
  bits: u16,
  confidence: [u8; 16],
  max_candidates: CandidateLimit,
  anchors: [i8?; 3],
) {
  model = Model.untrained(2)
  var search = Search.new(Format.crc(14, 0b111, is_signed: true), max_candidates)
  others = [anchors[1].map(value => steady_at(value)), anchors[2].map(value => steady_at(value))]
  leader = anchors[0].map(value => steady_at(value))
  search.run(model, Reading.new(bits, confidence), Plan { leader, others })
  expect 1 <= search.values().size <= max_candidates
  expect Set.of(search.values()).size == search.values().size

  listed = search.found().sum(candidate => candidate.wire_chance)
  expect (listed + search.unlisted(model, steady_at(0)).wire_chance).is_near(1.0, 1.0e-9)
}

test "the best value so far stays listed, whatever the wire and the anchors say" (
  bits: u16,
  confidence: [u8; 16],
  best_so_far: i8,
) {
  var search = Search.new(Format.crc(14, 0b111, is_signed: true), each(4, 12))
  others: [Anchor?; 2] = [steady_at(1000), steady_at(-2000)]
  reading = Reading.new(bits, confidence)
  plan = Plan { leader: steady_at(3000), others, best_so_far: i32(best_so_far) }
  search.run(Model.untrained(2), reading, plan)
  expect search.values().count(value => value == best_so_far) == 1
}
