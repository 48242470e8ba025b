// A helper for the tests here and in core/.

// The numbers from first to last, with both of those.
pub fn from_to(first: Int, last: Int) -> List<Int> {
  List.filled_by(last - first + 1, n => first + n)
}
