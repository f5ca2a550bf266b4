test "shards cover the nodes, with none to spare" (node_count: NodeCount, limit: u8) {
  max_count = Int(limit) + 1
  shards = Shards.new(node_count, max_count)
  expect shards.count <= max_count and shards.width() % 64 == 0
  expect shards.count == if node_count == 0 { 0 } else { shards.of(Node(node_count - 1)) + 1 }
}

test "one shard can hold the largest graph" {
  expect Shards.new(max_node_count, 1).of(max_node_count - 1) == 0
}
