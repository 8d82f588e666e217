// Numbers the events of a walk. Nodes have no ids, so results are found by when they were given.

// The number of an event in a walk. Entering a node is one tick, and so is leaving it.
pub type Tick = Int

// When a node was entered and left. If the passes that these ticks count never got there, both are
// when they left the ancestor whose children they skipped.
pub data Span { enter: Tick, leave: Tick }

pub inline fn Span.was_walked(self) -> Bool { @enter < @leave }

// A set that says, with no search, how many of its ticks come before any other. There's a bit for
// each tick, but only the words that have a bit set are stored, so a set with few ticks stays small
// on a large tree. An index has a bit for each word, to say whether it's stored. That's `head` and
// then `tail`, so that on a small tree it needs no memory of its own.
pub type TickSet { words: List<Word>, head: u64, tail: List<Word>, last: Tick, size: Int }

// Sixty-four bits, and how many are set in all the words before.
type Word { bits: u64, count_before: Int }

inline fn Word.has(self, bit: Int) -> Bool { (@bits >> bit) & 1 == 1 }

inline fn Word.count_through(self, bit: Int) -> Int {
  @count_before + (@bits <<% (63 - bit)).count_ones()
}

pub fn TickSet.new() -> TickSet { TickSet { words: [], head: 0, tail: [], last: -1, size: 0 } }

// Adds a tick that's later than all the others.
pub inline fn TickSet.push(edit self, tick: Tick) {
  if tick >> 6 != @last >> 6 { @start_word(tick >> 6) }
  @words[@words.size - 1].bits |= u64(1) << (tick & 63)
  @last = tick
  @size += 1
}

inline fn TickSet.start_word(edit self, number: Int) {
  if number < 64 { @head |= u64(1) << (number & 63) } else { @index_in_tail(number) }
  @words.push(Word { bits: 0, count_before: @size })
}

fn TickSet.index_in_tail(edit self, number: Int) {
  @tail.grow_to(number >> 6, Word { bits: 0, count_before: @words.size })
  @tail[(number >> 6) - 1].bits |= u64(1) << (number & 63)
}

inline fn TickSet.index(self, at: Int) -> Word {
  if at == 0 { Word { bits: @head, count_before: 0 } } else { @tail[at - 1] }
}

// The word for a tick that's no later than the last. If that isn't stored, it's an empty one, with
// the count of the next that is.
inline fn TickSet.word_at(self, tick: Tick) -> Word {
  entry = @index(tick >> 12)
  bit = (tick >> 6) & 63
  is_stored = entry.has(bit)
  word = @words[entry.count_through(bit) - Int(is_stored)]
  Word { bits: word.bits * u64(is_stored), count_before: word.count_before }
}

pub inline fn TickSet.count_before(self, tick: Tick) -> Int {
  through = min(tick - 1, @last)
  if through < 0 { 0 } else { @word_at(through).count_through(through & 63) }
}

// How many ticks come before this one, if it's in the set.
pub inline fn TickSet.position(self, tick: Tick) -> Int? {
  if tick > @last { return none }
  word = @word_at(tick)
  if word.has(tick & 63) { word.count_through(tick & 63) - 1 } else { none }
}

// The set of what each tick becomes. They're given to `renumber` in order, which it has to keep.
pub fn TickSet.renumbered(self, renumber: fn(Tick) -> Tick) -> TickSet {
  var set = TickSet.new(), stored = 0
  for high in 0..=@tail.size {
    each_bit(@index(high).bits, middle => {
      each_bit(@words[stored].bits, low => set.push(renumber((high * 64 + middle) * 64 + low)))
      stored += 1
    })
  }

  set
}

fn each_bit(bits: u64, act: fn(Int)) {
  var left = bits
  while left != 0 {
    act(left.trailing_zeros())
    left &= left - 1
  }
}
