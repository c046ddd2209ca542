// Which sign each factor has, once it's packed into both halves of a word.

part of color

proof fn doubled_fraction(position: u32) {
  spec both = u32((position & 255) * 0x80_0080)

  claim half(both, false) >= 0 and half(both, true) >= 0
}

proof fn lights_are_positive(word: u32) {
  require are_lights(word)

  claim half(word, false) >= 0 and half(word, true) >= 0
  claim half(word | 0x7fff_0000, false) >= 0 and half(word | 0x7fff_0000, true) >= 0
}
