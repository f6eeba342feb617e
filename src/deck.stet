// A list of numbers that each take only the bytes that the largest needs, and a way to sample it in
// place. A large village samples its streets and houses from lists that would otherwise be most of
// its memory.
import random { Rng }

type CardBytes = Int where 1 <= it <= 7

pub type Deck {
  card_bytes: CardBytes,
  // There are 8 spare bytes at the end, so that any card can be read or pushed as a whole word.
  bytes: List<u8>,
  pub readonly size: Size = 0,
}

// Returns an empty deck with room for `room` cards, each of which has to be below `limit`.
fn Deck.new(room: Size, limit: Size) -> Deck {
  card_bytes = max(max(limit - 1, 0).bit_width().ceil_div(8), 1)
  Deck { card_bytes, bytes: List.filled(room * card_bytes + 8, 0) }
}

pub fn Deck.of(cards: [Size]) -> Deck {
  var deck = Deck.new(cards.size, (cards.max() else 0) + 1)
  for card in cards { deck.push_if(card, true) }
  deck
}

// Returns the numbers in `start..end` that pass a test, in order.
pub inline fn Deck.of_those_in(start: Size, end: Size, passes: fn(Size) -> Bool) -> Deck {
  var deck = Deck.new(end - start, end)
  for card in start..end { deck.push_if(card, passes(card)) }
  deck
}

// This writes the card either way, which is quicker than a branch that can't be predicted.
inline fn Deck.push_if(edit self, card: Size, is_kept: Bool) {
  @bytes.store_le64(@size * @card_bytes, u64(card))
  @size += Int(is_kept)
}

pub inline fn Deck.card(self, index: Size) -> Size {
  require index < @size

  Int(@bytes.load_le64(index * @card_bytes) & ((u64(1) << (8 * @card_bytes)) - 1))
}

inline fn Deck.swap(edit self, first: Size, second: Size) {
  for byte in 0..@card_bytes {
    @bytes.swap(first * @card_bytes + byte, second * @card_bytes + byte)
  }
}

// Returns the cards that `rng.sample` would, and leaves `rng` as it would.
pub fn Deck.sample(take self, count: Size, edit rng: Rng) -> Deck {
  require count <= @size

  for index in 0..count { @swap(index, index + rng.below(@size - index)) }
  Deck { card_bytes: @card_bytes, bytes: copy @bytes[..count * @card_bytes + 8], size: count }
}

// Leaves `rng` and the cards from `start` on as `rng.shuffle` would, and skips ordering the rest.
pub fn Deck.shuffle_from(edit self, start: Size, edit rng: Rng) {
  for index in reverse 1..@size {
    pick = rng.below(index + 1)
    if index >= start { @swap(index, pick) }
  }
}
