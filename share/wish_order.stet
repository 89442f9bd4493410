// The page shows a dragged wish in its new place while the server saves it, so both use this.

// Puts `panel` just above `before`, or last. It's none unless both are among the wishes.
pub fn reordered(wishes: [Int], panel: Int, before: Int?) -> List<Int>? {
  if not wishes.has(panel) { return none }
  var others = wishes.filter(other => other != panel)
  at = if before is some(next) { try others.find(next) } else { others.size }
  others.insert(at, panel)
  others
}

expect reordered([4, 5, 6], 6, 4) == [6, 4, 5]
expect reordered([4, 5, 6], 4, none) == [5, 6, 4]
expect reordered([4, 5, 6], 4, 9) is none
expect reordered([4, 5, 6], 9, 4) is none
