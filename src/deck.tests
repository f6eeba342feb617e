fn Deck.list(self) -> List<Size> { List.filled_by(@size, index => @card(index)) }

// Shifting gives cards of every width that a village can need.
fn cards_of(numbers: [u32], shift: u8) -> List<Size> {
  numbers.map(number => (Int(number) << 8) >> (shift % 40))
}

test "a card that just needs another byte gets it" {
  limit: Size = 1 << each(8, 16, 24, 32, 40)
  for first in [limit - 1, limit] {
    cards: List<Size> = [first, 0, limit - 1]
    expect Deck.of(cards).list() == cards
  }
}

test "it samples as the library does" (numbers: List<u32>, shift: u8, part: u8, seed: u64) {
  var rng = random.new(seed), plain = random.new(seed)
  cards = cards_of(numbers, shift)
  count = part % (cards.size + 1)
  expect Deck.of(cards).sample(count, edit rng).list() == plain.sample(cards, count)
  expect rng.next() == plain.next()
}

test "it shuffles its end as the library does" (
  numbers: List<u32>,
  shift: u8,
  part: u8,
  seed: u64,
) {
  var rng = random.new(seed), plain = random.new(seed), cards = cards_of(numbers, shift)
  var deck = Deck.of(cards)
  start = part % (cards.size + 1)
  deck.shuffle_from(start, edit rng)
  plain.shuffle(edit cards)
  expect deck.list()[start..] == cards[start..] and deck.list().sorted() == cards.sorted()
  expect rng.next() == plain.next()
}
