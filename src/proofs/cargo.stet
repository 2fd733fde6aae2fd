// Lemmas about cargo.
part of cargo

// Folding twice gives a word back, and so does multiplying by an odd number and its inverse.
proof fn scramble_loses_nothing(a: u64, b: u64) {
  claim if scramble(a) == scramble(b) { a == b }

  unmix(fold(a))
  unmix(fold(b))
  folds_back(a)
  folds_back(b)
}

proof fn unmix(seed: u64) {
  claim fold(fold(fold(mix(seed))) *% 0x3196_42b2_d24d_8ec3) *% 0x96de_1b17_3f11_9089 == seed

  folds_back(mix(seed))
  folds_back(seed *% 0xbf58_476d_1ce4_e5b9)
  multiplies_back(seed, 0xbf58_476d_1ce4_e5b9, 0x96de_1b17_3f11_9089)
  multiplies_back(fold(seed *% 0xbf58_476d_1ce4_e5b9), 0x94d0_49bb_1331_11eb, 0x3196_42b2_d24d_8ec3)
}

proof fn folds_back(word: u64) { claim fold(fold(word)) == word }

proof fn multiplies_back(word: u64, factor: u64, inverse: u64) {
  require factor * inverse % (1 << 64) == 1
  claim word *% factor *% inverse == word

  (carry, excess) = (word * factor / (1 << 64), factor * inverse / (1 << 64))
  prove (word *% factor) == word * factor - carry * (1 << 64)
  prove (word *% factor) * inverse == word + (word * excess - carry * inverse) * (1 << 64)
}

proof fn same_tile(number: Size, offset: Size, i: Size) {
  require offset % side + i < side, offset + i <= 1 << 56
  claim (offset + i) % side == offset % side + i
  claim salt(number, offset + i) == salt(number, offset)

  prove (offset + i) / side == offset / side
}
