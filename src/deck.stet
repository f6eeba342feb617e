// A list of numbers that each take 2, 3 or 7 bytes, depending on how large they can be.

pub type Deck {
  limit: Size,
  // These have each card's lowest 16 bits, its next 8 and the rest. One that isn't needed is empty.
  low: List<u16>,
  middle: List<u8>,
  high: List<u32>,
}
  where middle.size == if limit > 1 << 16 { low.size } else { 0 },
    high.size == if limit > 1 << 24 { low.size } else { 0 }

// Returns a deck of zeros, which can hold any card below `limit`.
pub fn Deck.new(size: Size, limit: Size) -> Deck {
  Deck {
    limit,
    low: List.filled(size, 0),
    middle: List.filled(if limit > 1 << 16 { size } else { 0 }, 0),
    high: List.filled(if limit > 1 << 24 { size } else { 0 }, 0),
  }
}

pub fn Deck.of(cards: [Size]) -> Deck {
  var deck = Deck.new(cards.size, (cards.max() else 0) + 1)
  for index, card in cards { deck.set(index, card) }
  deck
}

pub inline fn Deck.size(self) -> Size { @low.size }

pub inline fn Deck.card(self, index: Size) -> Size {
  var card = Int(@low[index])
  if @limit > 1 << 16 { card += Int(@middle[index]) << 16 }
  if @limit > 1 << 24 { card += Int(@high[index]) << 24 }
  card
}

pub inline fn Deck.set(edit self, index: Size, card: Size) {
  require card < @limit

  @low[index] = u16.wrap(card)
  if @limit > 1 << 16 { @middle[index] = u8.wrap(card >> 16) }
  if @limit > 1 << 24 { @high[index] = u32(card >> 24) }
}

pub fn Deck.list(self) -> List<Size> { List.filled_by(@size(), index => @card(index)) }

test "a card that just needs another byte gets it" {
  limit: Size = 1 << each(8, 16, 24, 32, 40)
  for first in [limit - 1, limit] {
    cards: List<Size> = [first, 0, limit - 1]
    expect Deck.of(cards).list() == cards
  }
}

test "a deck keeps cards of every width that a village can need" (numbers: List<u32>, shift: u8) {
  cards: List<Size> = numbers.map(number => (Int(number) << 8) >> (shift % 40))
  expect Deck.of(cards).list() == cards
}
