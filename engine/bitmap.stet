// A set of nodes, as a bit for each. It works on slices, so that threads can edit separate parts.

pub fn new(size: Size) -> List<u64> { List.filled(size.ceil_div(64), 0) }

pub inline fn has(words: [u64], index: Size) -> Bool {
  (words[index >> 6] >> (index & 63)) & 1 == 1
}

pub inline fn add(edit words: [u64], index: Size) { words[index >> 6] |= u64(1) << (index & 63) }
