// There are few values, so that paths often end alike.
type Few = Int where 0 <= it <= 2

test "paths are in the order of their choices from the wall outward" (a: List<Few>, b: List<Few>) {
  (path, other) = (a.map(at => Size(at)), b.map(at => Size(at)))
  expect is_earlier(path, other) == (path.reversed() < other.reversed())
  if not path.is_empty() and not other.is_empty() and ending(path) > ending(other) {
    expect not is_earlier(path, other)
  }
}
