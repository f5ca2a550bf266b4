// Numbers that are kept in 32 bits where they fit, and otherwise in 64.

pub trait Word {
  bits(self) -> u64

  // This panics if they don't fit.
  from_bits(bits: u64) -> Self
    claim result.bits() == bits

  with_bits(self, bits: u32) -> Self
    claim result.bits() == @bits() | u64(bits)

  greater(self, other: Self) -> Self
    claim result.bits() == max(@bits(), other.bits())

  // A negative step is added as its two's complement.
  plus(self, step: i16) -> Self
    claim if 0 <= @bits() % (1 << 32) + step < 1 << 32 { result.bits() == @bits() + step }

  // Wraps the list without copying it.
  words_of(take items: List<Self>) -> Words
    claim result.count() == items.size, every at, item in items { result.at(at) == item.bits() }
}

pub u32 is Word {
  inline fn bits(self) -> u64 { u64(self) }
  inline fn from_bits(bits: u64) -> u32 { u32(bits) }
  inline fn with_bits(self, bits: u32) -> u32 { self | bits }
  inline fn plus(self, step: i16) -> u32 { self +% u32.wrap(step) }
  inline fn greater(self, other: u32) -> u32 { max(self, other) }
  inline fn words_of(take items: List<u32>) -> Words { :narrow(items) }
}

pub u64 is Word {
  inline fn bits(self) -> u64 { self }
  inline fn from_bits(bits: u64) -> u64 { bits }
  inline fn with_bits(self, bits: u32) -> u64 { self | u64(bits) }
  inline fn plus(self, step: i16) -> u64 { self +% u64.wrap(step) }
  inline fn greater(self, other: u64) -> u64 { max(self, other) }
  inline fn words_of(take items: List<u64>) -> Words { :wide(items) }
}

pub type Words = narrow(List<u32>) | wide(List<u64>)

pub inline fn Words.count(self) -> Size {
  match self {
    :narrow(words) => words.size
    :wide(words) => words.size
  }
}

pub inline fn Words.at(self, index: Int) -> u64 {
  match self {
    :narrow(words) => words[index]
    :wide(words) => words[index]
  }
}

pub inline fn Words.prefetch(self, index: Int) {
  match self {
    :narrow(words) => words.prefetch(index)
    :wide(words) => words.prefetch(index)
  }
}
