data Arrival { bits: u16, confidence: [u8; 11] }

test "no value is followed twice, and none of the wire's chance is counted twice" (
  arrivals: [Arrival; 6],
  max_candidates: CandidateLimit,
) {
  format = Format.even_parity(10, is_signed: true)
  stride = each(1, 4, 3)
  model = Model.learn([List.filled_by(200, at => i32(stride * (at * at % 7)))])
  var filler = Filler.new(format, max_candidates), previous = Column.new(format, max_candidates)
  for one in arrivals {
    reading = Reading.new(one.bits % 2048, one.confidence.map(level => level % 16))
    var column = Column.new(format, max_candidates)
    filler.fill(model, reading, Plan { leader: previous.leader() }, previous, edit column)

    values = column.listed().flat_map(span => {
      List.filled_by(Int(span.count), at => span.lowest + at * stride)
    })

    expect Set.of(values).size == values.size and values.all(value => -512 <= value < 512)
    expect column.listed().sum(span => span.wire_chance) <= 1.0 + 1.0e-9
    previous = column
  }
}
