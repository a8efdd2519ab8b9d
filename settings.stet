// What a caller asks of a tester, and why that may be refused.

part of march

pub data Settings {
  // The words to test.
  region: Span,
  // The most reads and writes that one step may make, together.
  budget: Size,
  // How many words each slice shares with the next. Two words that are at most this far apart are
  // tested together, which is what it takes to see one disturb the other. But no slice spans a
  // reserved word, so this doesn't cover two words that have one between them.
  overlap: Size = 1,
  // Words that must never be read or written, such as a DMA buffer or the tester's own stack.
  reserved: List<Span> = [],
  // Whether each round also has a step for each address line, on the lowest two free words whose
  // addresses differ in that bit alone.
  checks_lines: Bool = false,
  // Each round also tests every free word together with the free ones that are this far above it.
  // The length of a row is one such distance.
  distances: List<Size> = [],
}

fn Settings.has_far_steps(self) -> Bool { @checks_lines or not @distances.is_empty() }

pub type BadSettings =
  // The budget has to cover one more word than the overlap, at this many accesses for each.
  | budget_too_small(Size)
  | nothing_to_test
  | zero_distance
  // A far step takes at least two words, at this many accesses for each.
  | budget_under_two_words(Size)
  // Such a test restores each word before it reads the next, so it can't see that they're the same.
  | no_sweep_ends_flipped

BadSettings is Shown {
  fn text(self) -> Text {
    match self {
      :budget_too_small(cost) => {
        "the budget has to cover one more word than the overlap, at {cost} accesses for each"
      }
      :nothing_to_test => "the region has no words that aren't reserved"
      :zero_distance => "a distance has to be at least one word"
      :budget_under_two_words(cost) => {
        "to test far words, the budget has to cover two words, at {cost} accesses for each"
      }
      :no_sweep_ends_flipped => {
        "no sweep ends with the data flipped, so the test can't tell two addresses apart"
      }
    }
  }
}
