// Numbers the events of a walk. Nodes have no ids, so results are found by when they were given.
import ./stretches { Stretch }

part proofs/tick_lemmas

// The number of an event in a walk. Entering a node is one tick, and so is leaving it.
pub type Tick = Int

// When a node was entered and left. If the passes that these ticks count never got there, both are
// when they left the ancestor whose children they skipped.
pub data Span { enter: Tick, leave: Tick }

pub inline fn Span.was_walked(self) -> Bool { @enter < @leave }

// A set that says, with no search, how many of its ticks come before any other. There's a bit for
// each tick, but only the words that have a bit set are stored, so a set with few ticks stays small
// on a large tree. An index has a bit for each word, to say whether it's stored. That's `head` and
// then `tail`, so that on a small tree it needs no memory of its own.
pub type TickSet {
  words: List<Word>,
  head: u64,
  tail: List<Word>,
  last: Tick,
  size: Int,
  // What the set stands for, and which word each stored one is.
  pub readonly ticks: ProofOnly<List<Tick>>,
  numbers: ProofOnly<List<Int>>,
}
  claim is_rising(@ticks) and @size == @ticks.size and @last == (@ticks.last() else -1)
  claim are_words(@words, @numbers, @ticks)
  claim is_index(@head, @tail, @numbers)

// Sixty-four bits, and how many are set in all the words before.
type Word { bits: u64, count_before: Int }

inline fn Word.has(self, bit: Int) -> Bool { (@bits >> bit) & 1 == 1 }

inline fn Word.count_through(self, bit: Int) -> Int {
  claim result == @count_before + ones_through(@bits, bit)

  @count_before + (@bits <<% (63 - bit)).count_ones()
}

pub fn TickSet.new() -> TickSet {
  claim result.ticks.is_empty()

  proof empty_word(0, 0, [])
  TickSet {
    words: [],
    head: 0,
    tail: [],
    last: -1,
    size: 0,
    ticks: proof_only([]),
    numbers: proof_only([]),
  }
}

// Adds a tick that's later than all the others.
pub inline fn TickSet.push(edit self, tick: Tick) {
  require tick > @last
  claim @ticks == old @ticks + [tick]

  number = tick >> 6
  if number != @last >> 6 {
    add_to_index(edit @head, edit @tail, number, @words.size, @numbers)
    @words.push(Word { bits: 0, count_before: @size })
    @numbers = proof_only(@numbers + [number])
  }

  @words[@words.size - 1].bits |= u64(1) << (tick & 63)
  @last = tick
  @size += 1
  @ticks = proof_only(@ticks + [tick])
  proof tick_is_added(old @words, old @numbers, old @ticks, tick, @words, @numbers)
}

inline fn add_to_index(
  edit head: u64,
  edit tail: List<Word>,
  number: Int,
  word_count: Int,
  numbers: ProofOnly<List<Int>>,
) {
  proved require is_index(head, tail, numbers)
    and is_rising(numbers + [number])
    and word_count == numbers.size
  claim is_index(head, tail, numbers + [number])

  if number < 64 {
    head |= u64(1) << (number & 63)
  } else {
    add_to_tail(edit tail, number, word_count)
  }

  proof number_is_indexed(old head, old tail, numbers, number, head, tail)
}

fn add_to_tail(edit tail: List<Word>, number: Int, word_count: Int) {
  tail.grow_to(number >> 6, Word { bits: 0, count_before: word_count })
  tail[(number >> 6) - 1].bits |= u64(1) << (number & 63)
}

inline fn TickSet.index(self, at: Int) -> Word {
  if at == 0 { Word { bits: @head, count_before: 0 } } else { @tail[at - 1] }
}

// The word for a tick that's no later than the last. If that isn't stored, it's an empty one, with
// the count of the next that is.
inline fn TickSet.word_at(self, tick: Tick) -> Word {
  proved require tick <= @last
  claim tick >= 0 and describes(result, tick >> 6, @ticks)

  entry = @index(tick >> 12)
  bit = (tick >> 6) & 63
  is_stored = entry.has(bit)
  proof word_is_found(self, tick >> 6)
  word = @words[entry.count_through(bit) - Int(is_stored)]
  Word { bits: word.bits * u64(is_stored), count_before: word.count_before }
}

pub inline fn TickSet.count_before(self, tick: Tick) -> Int {
  claim result == count_below(@ticks, tick)

  through = min(tick - 1, @last)
  if through < 0 { return 0 }
  word = @word_at(through)
  proof word_counts(word, through >> 6, @ticks, through & 63)
  word.count_through(through & 63)
}

// How many ticks come before this one, if it's in the set.
pub inline fn TickSet.position(self, tick: Tick) -> Int? {
  claim result == @ticks.find(tick)

  if tick > @last { return none }
  word = @word_at(tick)
  proof word_counts(word, tick >> 6, @ticks, tick & 63)
  proof count_steps(@ticks, tick)
  if word.has(tick & 63) { word.count_through(tick & 63) - 1 } else { none }
}

// The set of what each tick becomes.
pub fn TickSet.stretched(self, stretch: Stretch) -> TickSet {
  claim is_stretched(@ticks, stretch, result.ticks)

  var set = TickSet.new(), stored = 0, cursor = stretch.cursor()
  for high in 0..@tail.size + 1 {
    invariant stored == count_below(@numbers, high * 64)
    invariant @has_stretched(stored, set, cursor, stretch)

    var middles = @index(high).bits
    proof whole_word(@index(high), high, @numbers)
    while middles != 0 {
      invariant is_rest_of(middles, high, @numbers, stored)
      invariant @has_stretched(stored, set, cursor, stretch)

      number = high * 64 + middles.trailing_zeros()
      proof next_bit(middles, high, @numbers, stored)
      @stretch_word(stored, number, edit set, edit cursor)
      stored += 1
      middles &= middles - 1
    }

    proof no_bits_left(high, @numbers, stored)
  }

  set
}

inline fn TickSet.stretch_word(
  self,
  stored: Int,
  number: Int,
  edit set: TickSet,
  edit cursor: stretches.Cursor,
) {
  spec stretch = old cursor.stretch

  proved require @numbers.get(stored) == number and @has_stretched(stored, set, cursor, stretch)
  claim @has_stretched(stored + 1, set, cursor, stretch)

  var lows = @words[stored].bits
  proof whole_word(@words[stored], number, @ticks)
  while lows != 0 {
    invariant is_rest_of(lows, number, @ticks, set.size)
    invariant is_stretched(@ticks[..set.size], stretch, set.ticks)
    invariant cursor.stretch == stretch and (set.size == @size or cursor.at <= @ticks[set.size])

    proof next_bit(lows, number, @ticks, set.size)
    set.push(cursor.advance(number * 64 + lows.trailing_zeros()))
    lows &= lows - 1
  }

  proof no_bits_left(number, @ticks, set.size)
  proof next_word(self, stored)
}

// The claims above are written in terms of these definitions, which are never compiled.

pub spec fn is_rising(numbers: [Int]) -> Bool {
  every later, number in numbers {
    number >= 0 and every earlier in 0..later { numbers[earlier] < number }
  }
}

pub spec fn count_below(numbers: [Int], limit: Int) -> Int {
  claim 0 <= result <= numbers.size
  claim result == numbers.count(number => number < limit)
  claim if is_rising(numbers) {
    every at, number in numbers { (number < limit) == (at < result) }
  }

  last = numbers.last() else return 0
  count_below(numbers[..numbers.size - 1], limit) + Int(last < limit)
}

pub spec fn is_stretched(before: [Tick], stretch: Stretch, after: [Tick]) -> Bool {
  after.size == before.size and every at, tick in before { after[at] == stretch.moved(tick) }
}

spec fn ones_through(bits: u64, bit: Int) -> Int {
  if 0 <= bit < 64 { (bits <<% (63 - bit)).count_ones() } else { 0 }
}

// The word has a bit for each of the numbers in this block of 64, and counts those before it.
spec fn describes(word: Word, block: Int, numbers: [Int]) -> Bool {
  opaque
  word.count_before == count_below(numbers, block * 64)
    and every bit in 0..64 { has_bit(word.bits, bit) == numbers.has(block * 64 + bit) }
}

// There's a word for each block that has a tick, and none after the last tick's.
spec fn are_words(words: [Word], numbers: [Int], ticks: [Tick]) -> Bool {
  words.size == numbers.size
    and is_rising(numbers)
    and (numbers.last() else -1) == (ticks.last() else -1) >> 6
    and (every tick in ticks { numbers.has(tick >> 6) })
    and every at, word in words { describes(word, numbers[at], ticks) }
}

spec fn is_index(head: u64, tail: [Word], numbers: [Int]) -> Bool {
  tail.size == (numbers.last() else 0) >> 6
    and describes(Word { bits: head, count_before: 0 }, 0, numbers)
    and every at, word in tail { describes(word, at + 1, numbers) }
}

// `set` has what becomes of the ticks in the first `stored` words.
spec fn TickSet.has_stretched(
  self,
  stored: Int,
  set: TickSet,
  cursor: stretches.Cursor,
  stretch: Stretch,
) -> Bool {
  set.size
      == (if @numbers.get(stored) is some(number) {
        count_below(@ticks, number * 64)
      } else {
        @size
      })
    and is_stretched(@ticks[..set.size], stretch, set.ticks)
    and cursor.stretch == stretch
    and (set.size == @size or cursor.at <= @ticks[set.size])
}

// These are the bits of the numbers in this block, from the one at index `next` on.
spec fn is_rest_of(bits: u64, block: Int, numbers: [Int], next: Int) -> Bool {
  opaque
  count_below(numbers, block * 64) <= next <= count_below(numbers, block * 64 + 64)
    and every bit in 0..64 {
      has_bit(bits, bit)
        == (numbers.has(block * 64 + bit) and count_below(numbers, block * 64 + bit) >= next)
    }
}
