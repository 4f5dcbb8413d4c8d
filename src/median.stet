// The middle value, which a few drips or stones don't move.

pub fn median(values: [F64]) -> F64? {
  sorted = values.sorted_by(value => value)
  sorted.get(sorted.size / 2)
}
