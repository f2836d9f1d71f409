// Lemmas about a word's single bits.

part of bits

proof fn shift_right_moves_bits(word: u64, count: Int) {
  require 0 <= count < 64

  claim every place in 0..64 {
    has_bit(word >> count, place) == has_bit(word, place + count)
  }
}

proof fn high_bits_are_clear(word: u64, width: Int) {
  require 1 <= width <= 64, word <= u64.max_value() >> (64 - width)

  claim every place in width..64 { not has_bit(word, place) }
}

proof fn word_has_the_bits_of_its_bytes(bytes: [u8], at: Int, word: u64) {
  require 0 <= at, at + 8 <= bytes.size, bytes.be64(at) == word

  claim every place in 0..64 { has_bit(word, place) == bit_at(bytes, at * 8 + 63 - place) }
}
