// Pairs the lines of two copies of an index.

// Whether each of `count` lines has a partner of its own, among the positions below `limit`.
pub spec fn is_one_each(partners: [Int], count: Int, limit: Int) -> Bool {
  partners.size == count and every at, partner in partners {
    0 <= partner < limit and every earlier in 0..at { partners[earlier] != partner }
  }
}
