// A set of nodes, as a bit for each. It works on slices, so that threads can edit separate parts.

pub fn new(size: Size) -> List<u64> { List.filled(size.ceil_div(64), 0) }

pub spec fn holds(words: [u64], index: Int) -> Bool {
  0 <= index < 64 * words.size and has_bit(words[index / 64], index % 64)
}

pub spec fn has_bit(word: u64, bit: Int) -> Bool { 0 <= bit < 64 and (word >> bit) & 1 == 1 }

pub inline fn has(words: [u64], index: Size) -> Bool {
  claim result == holds(words, index)

  (words[index >> 6] >> (index & 63)) & 1 == 1
}

pub inline fn add(edit words: [u64], index: Size) {
  claim every other: Int {
    holds(words, other) == (other == index or holds(old words, other))
  }

  words[index >> 6] |= u64(1) << (index & 63)
}

pub inline fn prefetch(words: [u64], index: Size) { words.prefetch(index >> 6) }

// Visits each number below `size` that isn't in the set, in ascending order.
pub inline fn each_missing(words: [u64], size: Size, visit: fn(Size)) {
  for first in 0..size by 64 {
    var missing = ~words[first >> 6]
    if size - first < 64 { missing &= (u64(1) << (size - first)) - 1 }
    each_in_word(missing, bit => visit(first + bit))
  }
}

pub inline fn each_in_word(word: u64, visit: fn(Int)) {
  var rest = word
  while rest != 0 {
    visit(rest.trailing_zeros())
    rest &= rest - 1
  }
}
