// A set of nodes, as a bit for each. It works on slices, so that threads can edit separate parts.
import ./node { Node }

pub fn new(size: Size) -> List<u64> { List.filled(size.ceil_div(64), 0) }

// With no nodes it has no words, and so costs nothing.
pub fn of(nodes: [Node], size: Size) -> List<u64> {
  claim every node: Node { holds(result, node) == nodes.has(node) }

  if nodes.is_empty() { return [] }
  var words = new(size)
  for node in nodes { add(edit words, node) }

  words
}

pub spec fn holds(words: [u64], index: Int) -> Bool {
  0 <= index < 64 * words.size and has_bit(words[index / 64], index % 64)
}

pub spec fn has_bit(word: u64, bit: Int) -> Bool { 0 <= bit < 64 and (word >> bit) & 1 == 1 }

pub inline fn has(words: [u64], index: Size) -> Bool {
  claim result == holds(words, index)

  (words[index >> 6] >> (index & 63)) & 1 == 1
}

pub inline fn add(edit words: [u64], index: Size) {
  claim every other: Int {
    holds(words, other) == (other == index or holds(old words, other))
  }

  words[index >> 6] |= u64(1) << (index & 63)
}

pub fn without(words: [u64], nodes: [Node]) -> List<u64> {
  claim every node: Node {
    holds(result, node) == (holds(words, node) and not nodes.has(node))
  }

  var kept = copy words
  for node in nodes { remove(edit kept, node) }

  kept
}

inline fn remove(edit words: [u64], index: Size) {
  claim every other: Int {
    holds(words, other) == (other != index and holds(old words, other))
  }

  words[index >> 6] &= ~(u64(1) << (index & 63))
}

pub inline fn prefetch(words: [u64], index: Size) { words.prefetch(index >> 6) }

// The word that begins at `first`, with a bit for each number below `size` that isn't in the set.
internal inline fn missing_word(words: [u64], first: Size, size: Size) -> u64 {
  proved require first % 64 == 0, first < size
  claim every bit in 0..64 {
    has_bit(result, bit) == (first + bit < size and not holds(words, first + bit))
  }

  within(~words[first >> 6], 0, size - first)
}

pub inline fn overlap(word: u64, other: u64) -> Bool {
  claim result == any bit in 0..64 { has_bit(word, bit) and has_bit(other, bit) }

  word & other != 0
}

// Keeps just the bits from `low` up to `high`.
pub inline fn within(word: u64, low: Int, high: Int) -> u64 {
  claim every bit in 0..64 {
    has_bit(result, bit) == (has_bit(word, bit) and low <= bit < high)
  }

  var kept = word
  if high < 64 { kept &= (u64(1) << high) - 1 }
  if low > 0 { kept &= ~((u64(1) << low) - 1) }
  kept
}

// Clears the lowest bit that's set, and returns its position.
internal inline fn pop_lowest(edit word: u64) -> Int {
  proved require word != 0
  claim has_bit(old word, result), every bit in 0..result { not has_bit(old word, bit) }
  claim every bit in 0..64 {
    has_bit(word, bit) == (has_bit(old word, bit) and bit != result)
  }

  lowest = word.trailing_zeros()
  word &= word - 1
  lowest
}
