import random { Rng }

const five_bits = Format.even_parity(5, is_signed: true)

fn around_zero(take portions: List<Portion>, certain: F64) -> (i32, i32) {
  range = narrowest(five_bits, edit portions, only(0), certain)
  (range.lowest, range.highest)
}

test "a range takes in the nearest values that make it sure enough, and not the likeliest" {
  portions: List<Portion> = [Portion.only(9, 0.25), Portion.only(0, 0.625), Portion.only(-1, 0.125)]
  expect around_zero(portions, certain: 0.625) == (0, 0)
  expect around_zero(portions, certain: 0.75) == (-1, 0)
  expect around_zero(portions, certain: 0.875) == (0, 9)
  expect around_zero(portions, certain: 1.0) == (-1, 9)
}

test "a portion of several values counts only if all of it is inside" {
  expect around_zero([Portion.only(0, 0.5), Portion { lowest: 4, highest: 7, chance: 0.5 }], 0.75)
    == (0, 7)
}

test "a chance that's nowhere, or isn't a number, leaves the whole range" {
  expect around_zero([Portion.only(0, 0.5), Portion.only(1, each(0.25, F64.nan()))], 0.875)
    == (-16, 15)
}

test "full certainty leaves out no chance, however small" {
  expect around_zero([Portion.only(0, 1.0), Portion.only(3, 1.0e-100), Portion.only(9, 0.0)], 1.0)
    == (0, 3)
}

// Halves some values at random, over and over. Each portion's chance is a whole number for now.
fn cut_up(edit rng: Rng, lowest: i32, count: i32) -> List<Portion> {
  if count == 1 or rng.chance(0.2) {
    return [Portion { lowest, highest: lowest + count - 1, chance: F64(rng.below(8)) }]
  }

  cut_up(edit rng, lowest + count / 2, count / 2) + cut_up(edit rng, lowest, count / 2)
}

fn chance_inside(portions: [Portion], range: Range) -> F64 {
  portions.filter(one => range.has(one.lowest) and range.has(one.highest)).sum(one => one.chance)
}

test "no range that would do is narrower, or as narrow and likelier" {
  var rng = random.new(1)
  for _ in 0..500 {
    // Chances in 256ths add up exactly, so that ties are real.
    core = between(i32(rng.between(-16, 15)), i32(rng.between(-16, 15)))
    var portions = cut_up(edit rng, lowest: -16, count: 32)
    portions[rng.below(portions.size)].chance += 256.0 - portions.sum(portion => portion.chance)
    for edit portion in portions { portion.chance /= 256.0 }
    certain = F64(rng.between(128, 256)) / 256.0

    found = narrowest(five_bits, edit portions, core, certain)
    expect found.has(core.lowest) and found.has(core.highest)
    expect chance_inside(portions, found) >= certain
    for lowest in -16..=core.lowest {
      for highest in core.highest..16 {
        other = between(i32(lowest), i32(highest))
        if width(other) < width(found) { expect chance_inside(portions, other) < certain }
        if width(other) == width(found) {
          expect chance_inside(portions, other) <= chance_inside(portions, found)
        }
      }
    }
  }
}
