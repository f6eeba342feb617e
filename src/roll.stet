// Choosing members of a set at random, exactly as the library's `sample` and `shuffle` would choose
// from a list of them. Such lists would be most of a large village's memory, so none is made.
import random { Rng }
import ./deck { Deck }
import ./flags { Flags }

// A set whose members can be found by their positions in it, from the smallest up.
pub type Roll {
  pub readonly members: Flags,
  pub readonly size: Size,
  // How many members come before each word of flags, and then how many there are in all.
  counts: Deck,
  // The word that has each 64th member.
  starts: Deck,
}

pub fn Roll.new(take members: Flags) -> Roll {
  (size, words) = (members.count(), members.words.size)
  var counts = Deck.new(words + 1, size + 1), starts = Deck.new(size.ceil_div(64), words), count = 0
  for index, word in members.words {
    next = count + word.count_ones()
    if count.round_up(64) < next { starts.set(count.ceil_div(64), index) }
    counts.set(index + 1, next)
    count = next
  }

  Roll { members, size, counts, starts }
}

inline fn Roll.position(self, member: Size) -> Size {
  earlier = @members.words[member >> 6] & ((u64(1) << (member & 63)) - 1)
  @counts.card(member >> 6) + earlier.count_ones()
}

inline fn Roll.member(self, position: Size) -> Size {
  var index = @starts.card(position >> 6)

  // The member is usually in this word or the next, and the processor can't predict which. So the
  // loop's first step is taken without a branch, which sets a large village up about 3% sooner.
  index += Int(@counts.card(index + 1) <= position)
  while @counts.card(index + 1) <= position { index += 1 }
  64 * index + find_set_bit(@members.words[index], position - @counts.card(index))
}

// Returns where the set bit is that has `skipped` others below it.
inline fn find_set_bit(word: u64, skipped: Int) -> Int {
  var at = 0
  for step in 0..6 {
    further = at + (32 >> step)
    at += (32 >> step) * Int((word & ((u64(1) << further) - 1)).count_ones() <= skipped)
  }

  at
}

// Returns the members that `rng.sample` would, and leaves `rng` as it would.
pub fn Roll.sample(self, count: Size, edit rng: Rng) -> Deck {
  require count <= @size

  var hand = @deal(count, false, edit rng)
  for index in 0..count { hand.set(index, @member(hand.card(index))) }
  hand
}

// Returns the first `count` members after `rng.shuffle`, and leaves `rng` as it would.
pub fn Roll.first_after_shuffle(self, count: Size, edit rng: Rng) -> Flags {
  require count <= @size

  // A shuffle settles the last item first, so the ones that are left out are known early. It draws
  // nothing for the very first.
  settled = max(@size - max(count, 1), 0)
  left_out = @deal(settled, true, edit rng)
  for unsettled in reverse 2..@size - settled + 1 { _ = rng.below(unsettled) }

  var chosen = copy @members
  for index in 0..settled { chosen.set(@member(@size - 1 - left_out.card(index)), false) }
  if count == 0 { chosen.clear() }
  chosen
}

// Runs `count` steps of a Fisher-Yates shuffle on the positions, each of which swaps the next one
// with a random one of those that are left, and returns the ones that it settled.
fn Roll.deal(self, count: Size, is_from_end: Bool, edit rng: Rng) -> Deck {
  // What's swapped to a place beyond the hand matters only if that place is picked again. Few are,
  // and a trial run finds them.
  var trial = copy rng, picked = Flags.new(@size), picked_again = Flags.new(@size)
  for step in 0..count {
    place = @pick(step, is_from_end, edit trial)
    picked_again.set(place, picked.has(place))
    picked.add(place)
  }

  repeats = Roll.new(picked_again)
  var hand = Deck.new(count, 64 * @members.words.size), beyond = Deck.new(repeats.size, @size)
  for place in 0..count { hand.set(place, place) }
  for index in 0..repeats.size { beyond.set(index, repeats.member(index)) }

  for step in 0..count {
    place = @pick(step, is_from_end, edit rng)
    var card = place
    if place < count {
      card = hand.card(place)
      hand.set(place, hand.card(step))
    } else if repeats.members.has(place) {
      card = beyond.card(repeats.position(place))
      beyond.set(repeats.position(place), hand.card(step))
    }

    hand.set(step, card)
  }

  hand
}

// With `is_from_end`, places count back from the last member.
inline fn Roll.pick(self, step: Size, is_from_end: Bool, edit rng: Rng) -> Size {
  draw = rng.below(@size - step)
  if is_from_end { @size - 1 - draw } else { step + draw }
}
