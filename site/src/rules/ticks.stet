// A list of ticks is kept in the order that they were made, which means nothing.
pub fn are_same_ticks<T: Equal>(a: [T], b: [T]) -> Bool {
  a.all(it => b.has(it)) and b.all(it => a.has(it))
}
