import random { Rng }

const five_bits = Format.even_parity(5, is_signed: true)

fn single(value: i32, chance: F64) -> Block { Block { low: value, chance } }

fn around_zero(take blocks: List<Block>, certain: F64) -> (i32, i32) {
  range = narrowest(five_bits, edit blocks, only(0), certain)
  (range.lowest, range.highest)
}

test "a range takes in the nearest values that make it sure enough, and not the likeliest" {
  blocks: List<Block> = [single(9, 0.25), single(0, 0.625), single(-1, 0.125)]
  expect around_zero(blocks, certain: 0.625) == (0, 0)
  expect around_zero(blocks, certain: 0.75) == (-1, 0)
  expect around_zero(blocks, certain: 0.875) == (0, 9)
  expect around_zero(blocks, certain: 1.0) == (-1, 9)
}

test "a block of values counts only if all of it is inside" {
  expect around_zero([single(0, 0.5), Block { low: 4, level: 2, chance: 0.5 }], 0.75) == (0, 7)
}

test "a chance that's nowhere, or isn't a number, leaves the whole range" {
  expect around_zero([single(0, 0.5), single(1, each(0.25, F64.nan()))], 0.875) == (-16, 15)
}

test "full certainty leaves out no chance, however small" {
  expect around_zero([single(0, 1.0), single(3, 1.0e-100), single(9, 0.0)], 1.0) == (0, 3)
}

// Cuts a block up at random. Each piece's chance is a whole number for now.
fn cut_up(edit rng: Rng, block: Block) -> List<Block> {
  if block.level == 0 or rng.chance(0.2) { return [Block { ..block, chance: F64(rng.below(8)) }] }
  half = Block { ..block, level: block.level - 1 }
  cut_up(edit rng, Block { ..half, low: i32(half.high() + 1) }) + cut_up(edit rng, half)
}

fn chance_inside(blocks: [Block], range: Range) -> F64 {
  blocks.filter(block => range.has(block.low) and range.has(block.high())).sum(one => one.chance)
}

test "no range that would do is narrower, or as narrow and likelier" {
  var rng = random.new(1)
  for _ in 0..500 {
    // Chances in 256ths add up exactly, so that ties are real.
    core = between(i32(rng.between(-16, 15)), i32(rng.between(-16, 15)))
    var blocks = cut_up(edit rng, Block { low: -16, level: 5 })
    blocks[rng.below(blocks.size)].chance += 256.0 - blocks.sum(block => block.chance)
    for edit block in blocks { block.chance /= 256.0 }
    certain = F64(rng.between(128, 256)) / 256.0

    found = narrowest(five_bits, edit blocks, core, certain)
    expect found.has(core.lowest) and found.has(core.highest)
    expect chance_inside(blocks, found) >= certain
    for lowest in -16..=core.lowest {
      for highest in core.highest..16 {
        other = between(i32(lowest), i32(highest))
        if width(other) < width(found) { expect chance_inside(blocks, other) < certain }
        if width(other) == width(found) {
          expect chance_inside(blocks, other) <= chance_inside(blocks, found)
        }
      }
    }
  }
}
