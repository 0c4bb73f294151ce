// Limits and phases change nothing about a result but its standing, since decoders start alike
// whatever their limits, and stay alike through each call. These functions are only there to be
// proved.

part of cellmend

fn start_alike(format: Format, model: Frozen<Model>, options: Options) -> ProofOnly<Bool> {
  claim result

  one = Decoder.new(format, model, options)
  other =
    Decoder.new(format, model, Options { ..options, limits: cell_limits.no_limits, allowance: 0 })
  proof_only(one.decodes_like(other))
}

fn push_alike(take one: Decoder, take other: Decoder, reading: Reading) -> ProofOnly<Bool> {
  proved require one.decodes_like(other) and reading.size == one.format.word_bits()
  claim succeeds and result

  (first, second) = (one.push(reading), other.push(reading))
  proof_only(
    one.decodes_like(other) and identical(without_standing(first), without_standing(second))
  )
}

fn drain_alike(take one: Decoder, take other: Decoder) -> ProofOnly<Bool> {
  proved require one.decodes_like(other)
  claim result

  (first, second) = (one.drain(), other.drain())
  proof_only(
    one.decodes_like(other) and identical(without_standing(first), without_standing(second))
  )
}

spec fn without_standing(outcome: Decoded?) -> Decoded? {
  outcome.map(decoded => Decoded { ..decoded, standing: :unsure })
}
