// Returns a set with anything from no members to all, and a list of them.
fn any_set(edit rng: Rng) -> (Roll, List<Size>) {
  (size, density) = (rng.below(700), rng.float().powi(2) * 1.2)
  var members = Flags.new(size), list = List<Size>()
  for number in 0..size {
    if not rng.chance(density) { continue }
    members.add(number)
    list.push(number)
  }

  (Roll.new(members), list)
}

test "members and positions lead to each other" (seed: u64) {
  var rng = random.new(seed)
  (roll, list) = any_set(edit rng)
  expect roll.size == list.size
  for position, member in list {
    expect roll.member(position) == member and roll.position(member) == position
  }
}

test "a roll samples as the library does" (seed: u64, part: u16) {
  var rng = random.new(seed)
  (roll, list) = any_set(edit rng)
  for count in [0, part % (list.size + 1), list.size] {
    var plain = copy rng
    expect roll.sample(count, edit rng).list() == plain.sample(list, count)
    expect rng.next() == plain.next()
  }
}

test "a roll keeps the members that the library would shuffle to the front" (seed: u64, part: u16) {
  var rng = random.new(seed)
  (roll, list) = any_set(edit rng)
  for count in [0, min(list.size, 1), part % (list.size + 1), list.size] {
    var plain = copy rng, shuffled = copy list
    chosen = roll.first_after_shuffle(count, edit rng)
    plain.shuffle(edit shuffled)
    expect chosen.count() == count and shuffled[..count].all(member => chosen.has(member))
    expect rng.next() == plain.next()
  }
}
