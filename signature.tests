fn signature_of(words: [u32], start: Size = 0) -> Signature {
  var signature = Signature.empty()
  for offset, word in words { signature.add(start + offset, word) }
  signature
}

test "one pass predicts several, in any order" (words: List<u32>) {
  var signature = signature_of(words)
  for address, word in reverse words {
    signature.add(address, word)
    signature.add(address, word)
  }

  expect signature.matches(signature_of(words).repeated(3))
}

test "one wrong word is noticed and named" (words: [u32; 8], error: u32, start: u32) {
  at = each(0..8)
  var wrong = words
  wrong[at] ^= max(error, 1)
  predicted = signature_of(words, start)
  actual = signature_of(wrong, start)
  expect not actual.matches(predicted)
  expect actual.lone_suspect(predicted, Span { start, end: Int(start) + 8 }) == Int(start) + at
}

// Plain sums and shift registers both let some of these pairs cancel.
test "no two wrong bits in different words cancel, or pass for one word" {
  words = [each(u32(0), 0xffff_ffff, 0x5555_5555), each(u32(0), 0xffff_ffff), 0, 0xffff_ffff]
  predicted = signature_of(words)
  for first in 0..128 {
    for second in (first / 32 + 1) * 32..128 {
      var wrong = copy words
      for bit in [first, second] { wrong[bit / 32] ^= u32(1) << (bit % 32) }
      actual = signature_of(wrong)
      expect not actual.matches(predicted)
      expect actual.lone_suspect(predicted, Span { start: 0, end: 4 }) is none
    }
  }
}

test "words that trade places are noticed" {
  expect not signature_of([1, 2]).matches(signature_of([2, 1]))
}

// The hash drops an address's top bits, so only `weighted` tells these two apart.
test "words that trade places 2^32 apart are noticed" {
  var predicted = signature_of([1]), actual = signature_of([2])
  predicted.add(1 << 32, 2)
  actual.add(1 << 32, 1)
  expect actual.total == predicted.total
  expect not actual.matches(predicted)
}
