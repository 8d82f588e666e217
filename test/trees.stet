// A tree that takes no memory, for the scripts here and for tests/costs.tests.

// The children in a tree of `size` nodes, whose root is 0 and whose leaves are numbered from 1.
pub fn leaf_at(node: Int, at: Int, size: Int) -> Int? {
  if node == 0 and at + 1 < size { at + 1 } else { none }
}
