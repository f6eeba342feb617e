// Bad luck of one kind, spread evenly over time, so that no tick has to be stored.
import ./deck { Deck }

pub type Schedule {
  // What is hit, in order.
  pub readonly targets: Deck,
  // Ticks count from 1, so something that's due at 0 comes before the first.
  first_tick: u32,
  duration: u32,
  // The first target that's still to come, and its tick if there is one.
  next: Size = 0,
  next_tick: Int,
}

pub fn Schedule.new(take targets: Deck, first_tick: u32, duration: u32) -> Schedule {
  Schedule { targets, first_tick, duration, next_tick: first_tick }
}

pub fn Schedule.empty() -> Schedule { Schedule.new(Deck.of([]), 0, 0) }

pub fn Schedule.tick_of(self, index: Size) -> Int {
  require index <= @targets.size(), @targets.size() > 0

  // Dividing in 128 bits is slow, and only a village of billions needs it.
  if Int(@duration).checked_mul(index) is some(product) {
    return @first_tick + product / @targets.size()
  }

  @first_tick + Int(i128(@duration) * index / @targets.size())
}

// Removes and returns the next target, if it's due by this tick.
pub inline fn Schedule.pop_due(edit self, tick: Int) -> Size? {
  if @next_tick > tick or @next >= @targets.size() { return none }
  @next += 1
  @next_tick = @tick_of(@next)
  @targets.card(@next - 1)
}

// Returns the targets that are still to come, and are due by this tick.
pub fn Schedule.due_by(self, tick: Int) -> List<Size> {
  var due = List<Size>()
  for index in @next..@targets.size() {
    if @tick_of(index) > tick { break }
    due.push(@targets.card(index))
  }

  due
}

test "targets come due in order, at even intervals" {
  var schedule = Schedule.new(Deck.of([7, 8, 9]), first_tick: 1, duration: 10)
  expect schedule.due_by(3) == [7] and schedule.due_by(4) == [7, 8]
  expect schedule.pop_due(0) is none and schedule.pop_due(6) == 7 and schedule.pop_due(6) == 8
  expect schedule.pop_due(6) is none and schedule.due_by(7) == [9]
  expect schedule.pop_due(99) == 9 and schedule.pop_due(99) is none
}
