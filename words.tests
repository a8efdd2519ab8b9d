import ./helpers { addresses_in, one_range, span, two_ranges }

test "words print as one range or two" {
  expect "{one_range(3, 7)}" == "3..7"
  expect "{two_ranges(0, 1, 32, 33)}" == "0..1 and 32..33"
}

test "sizes and positions leave out the gap" {
  words = two_ranges(2, 5, 9, 11)
  addresses: List<Size> = [2, 3, 4, 9, 10]
  for end in 1..=5 {
    for start in 0..end {
      part = words.at(span(start, end))
      expect addresses_in(part) == addresses[start..end]
      expect part.size() == end - start
      for address in 0..12 {
        expect part.has(address) == addresses[start..end].has(address)
      }
    }
  }
}
