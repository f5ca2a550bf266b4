test "each node lies within its owner's bounds" (sample: List<u8>, spare: u8) {
  node_count = 256 + Int(spare)
  part_count = each(1, 3, 16)
  nodes = sample.map(node => Node(node))
  for split in [Split.even(node_count, part_count), Split.around(node_count, part_count, nodes)] {
    expect split.part_count() == part_count and split.bounds.is_sorted()
    expect split.bounds[0] == 0 and split.bounds[part_count] == node_count
    for node in 0..node_count {
      owner = split.owner(Node(node))
      expect split.bounds[owner] <= node < split.bounds[owner + 1]
    }
  }
}

test "the parts share a frontier that's all in one corner" {
  split = Split.around(6400, 4, List.filled_by(512, at => Node(640 + at)))
  expect split.bounds == [0, 768, 896, 1024, 6400]
  expect Split.even(6400, 4).bounds == [0, 1600, 3200, 4800, 6400]
}

test "one part can own the largest graph" {
  expect Split.whole(0xffff_ffff).owner(0xffff_fffe) == 0
}
