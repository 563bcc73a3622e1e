test "the two gods can be told apart" (seed: u32) {
  Gods { left, right } = gods_of(seed)
  expect left.name != right.name and left.epithet != right.epithet and left.look != right.look
}

expect gods_of(1) != gods_of(2)
