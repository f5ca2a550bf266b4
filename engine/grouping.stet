// What a stable counting sort does, for the proofs in adjacency.stet. Nothing here is built.
//
// An *entry* is a link as it goes in a row: `from` is the row's node, and `to` is the far end. Its
// *group* is that node without its low `bits`, which is a bucket, or with 0 bits the node itself.
import ./node { Link, Node }

pub type Bits = Int where 0 <= it <= 32

pub spec fn group_of(entry: Link, bits: Bits) -> Int {
  opaque

  claim result >= 0
  claim if bits == 0 { result == entry.from }

  Int(entry.from) >> bits
}

// A node's place in its bucket.
pub spec fn key_of(entry: Link, bits: Bits) -> Int {
  opaque

  Int(entry.from) & ((1 << bits) - 1)
}

pub proof fn key_is_the_rest(entry: Link, bits: Bits) {
  claim entry.from == group_of(entry, bits) * (1 << bits) + key_of(entry, bits)
  claim 0 <= key_of(entry, bits) < 1 << bits
}

// A group's entries, in the order that they came.
pub spec fn members(entries: [Link], bits: Bits, group: Int) -> [Link] {
  claim result.size <= entries.size
  claim every entry in result { group_of(entry, bits) == group }

  last = entries.last() else return []
  earlier = members(entries[..entries.size - 1], bits, group)
  if group_of(last, bits) == group { earlier + [last] } else { earlier }
}

// Where a group begins, once the entries are sorted.
pub spec fn start_of(entries: [Link], bits: Bits, group: Int) -> Int {
  claim 0 <= result <= entries.size
  claim if group <= 0 { result == 0 }

  last = entries.last() else return 0
  start_of(entries[..entries.size - 1], bits, group) + Int(group_of(last, bits) < group)
}

// How many of the first `done` entries are in a group.
pub spec fn tally(entries: [Link], bits: Bits, group: Int, done: Int) -> Int {
  decreases done
  claim result >= 0

  if done <= 0 or done > entries.size { return 0 }
  tally(entries, bits, group, done - 1) + Int(group_of(entries[done - 1], bits) == group)
}

// Where the sort puts an entry.
pub spec fn place(entries: [Link], bits: Bits, at: Int) -> Int {
  opaque

  claim result >= 0

  if at < 0 or at >= entries.size { return 0 }
  group = group_of(entries[at], bits)
  start_of(entries, bits, group) + tally(entries, bits, group, at)
}

// Which of the first `done` entries is a group's member number `rank`.
pub spec fn source(entries: [Link], bits: Bits, group: Int, rank: Int, done: Int) -> Int {
  decreases done

  if done <= 0 { return 0 }
  if rank < tally(entries, bits, group, done - 1) {
    source(entries, bits, group, rank, done - 1)
  } else {
    done - 1
  }
}

pub proof fn groups_are_adjacent(entries: [Link], bits: Bits, group: Int) {
  claim start_of(entries, bits, group + 1)
    == start_of(entries, bits, group) + members(entries, bits, group).size
}

pub proof fn starts_rise(entries: [Link], bits: Bits, low: Int, high: Int) {
  require low <= high
  claim start_of(entries, bits, low) <= start_of(entries, bits, high)
}

pub proof fn groups_join(a: [Link], b: [Link], bits: Bits, group: Int) {
  claim members(a + b, bits, group) == members(a, bits, group) + members(b, bits, group)
  claim start_of(a + b, bits, group) == start_of(a, bits, group) + start_of(b, bits, group)

  if b.size > 0 { groups_join(a, b[..b.size - 1], bits, group) }
}

proof fn tally_counts(entries: [Link], bits: Bits, group: Int, done: Int) {
  require 0 <= done <= entries.size
  claim tally(entries, bits, group, done) == members(entries[..done], bits, group).size

  if done > 0 { tally_counts(entries, bits, group, done - 1) }
}

pub proof fn tally_ends(entries: [Link], bits: Bits, group: Int) {
  claim start_of(entries, bits, group + 1)
    == start_of(entries, bits, group) + tally(entries, bits, group, entries.size)
  claim tally(entries, bits, group, entries.size) == members(entries, bits, group).size
}

proof fn place_is_in_group(entries: [Link], bits: Bits, at: Int) {
  require 0 <= at < entries.size

  spec group = group_of(entries[at], bits)
  claim start_of(entries, bits, group)
    <= place(entries, bits, at)
    < start_of(entries, bits, group + 1)
}

pub proof fn places_differ(entries: [Link], bits: Bits, early: Int, late: Int) {
  require 0 <= early < late < entries.size
  claim place(entries, bits, early) != place(entries, bits, late)

  a = group_of(entries[early], bits)
  b = group_of(entries[late], bits)
  place_is_in_group(entries, bits, late)
  if b < a { starts_rise(entries, bits, b + 1, a) }
}

proof fn source_so_far(entries: [Link], bits: Bits, group: Int, rank: Int, done: Int) {
  require 0 <= done <= entries.size, 0 <= rank < members(entries[..done], bits, group).size

  spec at = source(entries, bits, group, rank, done)
  claim 0 <= at < done and entries[at] == members(entries[..done], bits, group)[rank]
  claim tally(entries, bits, group, at) == rank

  tally_counts(entries, bits, group, done - 1)
  if rank < tally(entries, bits, group, done - 1) {
    source_so_far(entries, bits, group, rank, done - 1)
  }
}

// So once every entry is in its place, each group's part of the list is its members.
pub proof fn member_is_placed(entries: [Link], bits: Bits, group: Int, rank: Int) {
  require 0 <= rank < members(entries, bits, group).size

  spec at = source(entries, bits, group, rank, entries.size)
  claim 0 <= at < entries.size and entries[at] == members(entries, bits, group)[rank]
  claim place(entries, bits, at) == start_of(entries, bits, group) + rank

  source_so_far(entries, bits, group, rank, entries.size)
}

// Sorting by bucket, and then each bucket by node, sorts by node.
pub proof fn rows_of_bucket(entries: [Link], bits: Bits, bucket: Int, node: Int) {
  require bucket * (1 << bits) <= node <= (bucket + 1) * (1 << bits)

  spec own = members(entries, bits, bucket)
  claim start_of(entries, 0, node) == start_of(entries, bits, bucket) + start_of(own, 0, node)
  claim if node < (bucket + 1) * (1 << bits) { members(own, 0, node) == members(entries, 0, node) }

  if entries.last() is some(last) {
    rows_of_bucket(entries[..entries.size - 1], bits, bucket, node)
  }
}

pub proof fn bucket_begins(entries: [Link], bits: Bits, bucket: Int) {
  claim start_of(entries, 0, bucket * (1 << bits)) == start_of(entries, bits, bucket)
  claim start_of(members(entries, bits, bucket), 0, bucket * (1 << bits)) == 0

  if entries.last() is some(last) { bucket_begins(entries[..entries.size - 1], bits, bucket) }
}

pub proof fn all_are_sorted(entries: [Link], bits: Bits, bucket_count: Int, node_count: Int) {
  require node_count <= bucket_count * (1 << bits),
    every entry in entries { entry.from < node_count }
  claim start_of(entries, bits, bucket_count) == entries.size
  claim start_of(entries, 0, node_count) == entries.size

  if entries.last() is some(last) {
    all_are_sorted(entries[..entries.size - 1], bits, bucket_count, node_count)
  }
}

// The far ends of the entries in a node's row, in the order that they came.
pub spec fn row_of(entries: [Link], node: Int) -> [Node] {
  members(entries, 0, node).map(entry => entry.to)
}

pub proof fn row_counts_its_entries(entries: [Link], entry: Link) {
  claim row_of(entries, entry.from).count_of(entry.to) == entries.count_of(entry)

  if entries.size > 0 { row_counts_its_entries(entries[..entries.size - 1], entry) }
}

// The entries of the first `count` batches.
pub spec fn joined(batches: [List<Link>], count: Int) -> [Link] {
  decreases count

  if count <= 0 or count > batches.size {
    []
  } else {
    joined(batches, count - 1) + batches[count - 1]
  }
}

// A bucket's members are its piece of each batch in turn.
pub proof fn piece_comes_next(
  batches: [List<Link>],
  bits: Bits,
  bucket: Int,
  batch: Int,
  count: Int,
) {
  require 0 <= batch < count <= batches.size

  spec done = members(joined(batches, batch), bits, bucket).size
  spec piece = members(batches[batch], bits, bucket)
  spec own = members(joined(batches, count), bits, bucket)
  claim members(joined(batches, batch + 1), bits, bucket).size == done + piece.size <= own.size
  claim every at, entry in piece { own[done + at] == entry }

  decreases count

  groups_join(joined(batches, count - 1), batches[count - 1], bits, bucket)
  if count > batch + 1 { piece_comes_next(batches, bits, bucket, batch, count - 1) }
}
