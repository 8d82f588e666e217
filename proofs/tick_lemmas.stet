// Lemmas for the claims on tick sets.

part of ticks

proof fn ones_step(bits: u64, bit: Int) {
  require 0 <= bit < 64
  claim ones_through(bits, bit) == ones_through(bits, bit - 1) + Int(has_bit(bits, bit))
}

proof fn count_steps(numbers: [Int], number: Int) {
  require is_rising(numbers)
  claim count_below(numbers, number + 1) == count_below(numbers, number) + Int(numbers.has(number))
  claim numbers.has(number) == (numbers.get(count_below(numbers, number)) == number)
  claim if numbers.has(number) { numbers.find(number) == count_below(numbers, number) }
}

proof fn same_count(numbers: [Int], a: Int, b: Int) {
  require every number in numbers { (number < a) == (number < b) }
  claim count_below(numbers, a) == count_below(numbers, b)
}

proof fn word_counts(word: Word, block: Int, numbers: [Int], bit: Int) {
  require is_rising(numbers), describes(word, block, numbers), -1 <= bit < 64
  decreases bit + 1
  claim word.count_before + ones_through(word.bits, bit)
    == count_below(numbers, block * 64 + bit + 1)
  claim bit < 0 or has_bit(word.bits, bit) == numbers.has(block * 64 + bit)

  if bit >= 0 {
    word_counts(word, block, numbers, bit - 1)
    ones_step(word.bits, bit)
    count_steps(numbers, block * 64 + bit)
  }
}

proof fn empty_word(count: Int, block: Int, numbers: [Int]) {
  require count == count_below(numbers, block * 64), count <= Int.max_value()
  require every number in numbers { number >> 6 != block }
  claim describes(Word { bits: 0, count_before: count }, block, numbers)
}

// What a new last number does to the word for its own block, and to one for an earlier block.
proof fn word_after_push(word: Word, block: Int, numbers: [Int], number: Int) {
  require describes(word, block, numbers), block <= number >> 6
  claim if block < number >> 6 { describes(word, block, numbers + [number]) }
  claim if block == number >> 6 {
    describes(
      Word { ..word, bits: word.bits | (u64(1) << (number & 63)) },
      block,
      numbers + [number],
    )
  }
}

proof fn tick_is_added(
  words: [Word],
  numbers: [Int],
  ticks: [Tick],
  tick: Tick,
  new_words: [Word],
  new_numbers: [Int],
) {
  spec is_new = tick >> 6 != (ticks.last() else -1) >> 6
  spec grown = if is_new { words + [Word { bits: 0, count_before: ticks.size }] } else { words }
  spec top = grown[grown.size - 1]

  require is_rising(ticks),
    are_words(words, numbers, ticks),
    tick > (ticks.last() else -1),
    ticks.size <= Int.max_value()
  require new_numbers == if is_new { numbers + [tick >> 6] } else { numbers }
  require new_words
    == grown.with_item_at(grown.size - 1, Word { ..top, bits: top.bits | (u64(1) << (tick & 63)) })

  claim are_words(new_words, new_numbers, ticks + [tick])

  prove every at, word in new_words { describes(word, new_numbers[at], ticks + [tick]) } by {
    word_after_push(grown[at], new_numbers[at], ticks, tick)
  }
}

proof fn number_is_indexed(
  head: u64,
  tail: [Word],
  numbers: [Int],
  number: Int,
  new_head: u64,
  new_tail: [Word],
) {
  spec bit = u64(1) << (number & 63)

  require is_index(head, tail, numbers),
    is_rising(numbers + [number]),
    numbers.size <= Int.max_value()
  require new_head == if number < 64 { head | bit } else { head }
  require new_tail.size == number >> 6,
    every at, word in new_tail {
      before = tail.get(at) else Word { bits: 0, count_before: numbers.size }
      word
        == if at + 1 == number >> 6 { Word { ..before, bits: before.bits | bit } } else { before }
    }

  claim is_index(new_head, new_tail, numbers + [number])

  prove every at, word in new_tail { describes(word, at + 1, numbers + [number]) }
}

// The index leads to the word with this number, or else to the next, which has the same count.
proof fn word_is_found(set: TickSet, number: Int) {
  spec entry = if number < 64 {
    Word { bits: set.head, count_before: 0 }
  } else {
    set.tail[(number >> 6) - 1]
  }

  spec at = count_below(set.numbers, number)
  spec is_stored = has_bit(entry.bits, number & 63)

  require 0 <= number <= set.last >> 6

  claim at == entry.count_before + ones_through(entry.bits, number & 63) - Int(is_stored)
    and at < set.words.size
  claim describes(
    Word { ..set.words[at], bits: if is_stored { set.words[at].bits } else { 0 } },
    number,
    set.ticks,
  )

  word_counts(entry, number >> 6, set.numbers, number & 63)
  count_steps(set.numbers, number)
  prove describes(set.words[at], set.numbers[at], set.ticks)
  if not is_stored { same_count(set.ticks, number * 64, set.numbers[at] * 64) }
}

proof fn whole_word(word: Word, block: Int, numbers: [Int]) {
  require describes(word, block, numbers)
  claim is_rest_of(word.bits, block, numbers, count_below(numbers, block * 64))
}

proof fn lowest_bit(bits: u64) {
  spec low = bits.trailing_zeros()

  require bits != 0

  claim has_bit(bits, low) and every bit in 0..64 {
    if bit < low { not has_bit(bits, bit) }
  }

  claim every bit in 0..64 {
    has_bit(bits & (bits - 1), bit) == (has_bit(bits, bit) and bit != low)
  }
}

// The lowest bit that's left is the next number's.
proof fn next_bit(bits: u64, block: Int, numbers: [Int], next: Int) {
  spec number = block * 64 + bits.trailing_zeros()

  require is_rising(numbers), is_rest_of(bits, block, numbers, next), bits != 0

  claim numbers.get(next) == number
  claim is_rest_of(bits & (bits - 1), block, numbers, next + 1)

  lowest_bit(bits)
  count_steps(numbers, number)
  prove next <= count_below(numbers, number) < numbers.size
  count_steps(numbers, numbers[next])
  prove count_below(numbers, numbers[next]) == next
  prove block * 64 <= numbers[next] <= number
}

proof fn no_bits_left(block: Int, numbers: [Int], next: Int) {
  require is_rising(numbers), is_rest_of(0, block, numbers, next)
  claim next == count_below(numbers, block * 64 + 64)

  if 0 <= next < count_below(numbers, block * 64 + 64) { count_steps(numbers, numbers[next]) }
}

// No tick is between one stored word and the next.
proof fn next_word(set: TickSet, stored: Int) {
  require 0 <= stored < set.numbers.size
  claim count_below(set.ticks, set.numbers[stored] * 64 + 64)
    == if set.numbers.get(stored + 1) is some(number) {
      count_below(set.ticks, number * 64)
    } else {
      set.size
    }
}
