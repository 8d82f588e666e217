// Keeps the nodes that later passes will want, so that those passes needn't walk the tree again.
import ./stretches { Stretch }
import ./ticks { Tick }

// All that a pass has to know of a node. It's *cut* if no pass so far has read its children, so
// that nothing is known of them.
//
// A pass may also stop partway through a node's children. The *rest* of them, from `first_child`
// on, then get a cut place of their own, with two ticks that stand for no event.
pub data Place {
  enter: Tick,
  leave: Tick,
  depth: Int,
  kind: Int,
  is_cut: Bool,
  first_child: Int = 0,
}

pub inline fn Place.is_rest(self) -> Bool { @first_child != 0 }

// Nodes in the order that they're entered. The few places that don't fit in a code are in `large`.
pub type Outline<Node> {
  pub readonly entries: List<Entry<Node>>,
  large: List<Place>,
  // The place that each entry's code stands for.
  pub readonly places: ProofOnly<List<Place>>,
}
  claim @places.size == @entries.size
  claim every at, entry in @entries { stands_for(entry.code, @large, @places[at]) }

pub type Entry<Node> { pub readonly node: read Node, code: Int }

// A code has these fields, from the lowest bit up. If it's large, the rest after the kind is an
// index into `large`, and both flags are set, so that sifting only has to look at the first.
const cut_flag = 1
const large_flag = 2
const kind_shift = 2
const depth_shift = 13
const length_shift = 21
const enter_shift = 33
const code_width = 63

inline fn field(code: Int, low: Int, high: Int) -> Int { (code >> low) & ((1 << (high - low)) - 1) }

pub fn Outline.new() -> Outline<Node> {
  claim result.places.is_empty()

  Outline { entries: [], large: [], places: proof_only([]) }
}

pub inline fn Outline.size(self) -> Size { @entries.size }

// Adds a node as it's entered, and returns its index. Its place is set when it has been left.
pub inline fn Outline.add(edit self, take node: read Node) -> Size {
  claim result == old @places.size
    and @places.size == result + 1
    and (old @places).is_prefix_of(@places)
  claim identical(@entries[result].node, node) and keeps_nodes(old self, self)

  @entries.push(Entry { node, code: 0 })
  @places = proof_only(@places + [Place { enter: 0, leave: 0, depth: 0, kind: 0, is_cut: false }])
  @entries.size - 1
}

pub inline fn Outline.set_place(edit self, index: Int, place: Place) {
  claim 0 <= index < old @places.size and @places == (old @places).with_item_at(index, place)
  claim keeps_nodes(old self, self)

  if packed(place) is some(code) {
    @entries[index].code = code
  } else {
    @entries[index].code = large_code(@large.size)
    @large.push(place)
  }

  @places = proof_only(@places.with_item_at(index, place))
}

// Leaves a node's children from `first_child` on for a later pass, and returns the next tick.
pub fn Outline.add_rest(
  edit self,
  take node: read Node,
  depth: Int,
  first_child: Int,
  now: Tick,
) -> Tick {
  require first_child > 0

  @append(node, Place { enter: now, leave: now + 1, depth, kind: 0, is_cut: true, first_child })
  now + 2
}

// A place's code, if its fields all fit.
inline fn packed(place: Place) -> Int? {
  claim if result is some(code) { not is_large(code) and holds(code, place) }

  length = place.leave - place.enter
  overflow = (place.kind >> (depth_shift - kind_shift))
    | (place.depth >> (length_shift - depth_shift))
    | (length >> (enter_shift - length_shift))
    | (place.enter >> (code_width - enter_shift))
  if overflow != 0 or place.is_rest() { return none }
  proof no_bit_is_set(
    place.kind >> (depth_shift - kind_shift),
    place.depth >> (length_shift - depth_shift),
    length >> (enter_shift - length_shift),
    place.enter >> (code_width - enter_shift),
  )
  Int(place.is_cut)
    | (place.kind << kind_shift)
    | (place.depth << depth_shift)
    | (length << length_shift)
    | (place.enter << enter_shift)
}

inline fn large_code(index: Size) -> Int {
  claim is_large(result) and result & cut_flag != 0 and result >> depth_shift == index

  cut_flag | large_flag | (index << depth_shift)
}

pub inline fn Outline.place(self, index: Int) -> Place {
  claim @places.get(index) == result

  code = @entries[index].code
  if code & large_flag != 0 { return @large[code >> depth_shift] }
  enter = field(code, enter_shift, code_width)
  Place {
    enter,
    leave: enter + field(code, length_shift, enter_shift),
    depth: field(code, depth_shift, length_shift),
    kind: field(code, kind_shift, depth_shift),
    is_cut: code & cut_flag != 0,
  }
}

// A bit for each of up to 64 nodes from `start`, which is set at least for those that are cut or of
// a wanted kind. It takes no branch on a node, since the processor couldn't predict one.
pub inline fn Outline.sift(self, start: Int, is_wanted: fn(Int) -> Bool) -> u64 {
  claim every bit in 0..64 {
    if @places.get(start + bit) is some(place) {
      if place.is_cut or is_wanted(place.kind) { has_bit(result, bit) }
    } else {
      not has_bit(result, bit)
    }
  }

  var bits: u64 = 0
  for at, entry in reverse @entries[start..min(start + 64, @entries.size)] {
    invariant every bit in 0..64 {
      if at + bit < 64 and @places.get(start + at + bit) is some(place) {
        if place.is_cut or is_wanted(place.kind) { has_bit(bits, bit) }
      } else {
        not has_bit(bits, bit)
      }
    }

    kind = field(entry.code, kind_shift, depth_shift)
    wanted = is_wanted(kind)
    spec own = @places[start + at]
    prove entry.code & cut_flag != 0 or (kind == own.kind and not own.is_cut)
    bits = (bits <<% 1) | u64(entry.code & cut_flag) | u64(wanted)
  }

  bits
}

// Takes in the nodes that a pass found below cut ones. Their ticks are already stretched.
pub fn Outline.merged(take self, take found: Outline<Node>, stretch: Stretch) -> Outline<Node> {
  from self, found

  // It has each node of both, in order, and nothing else.
  spec fits = fits_below(old found.places, old @places, stretch)

  claim if fits {
    result.places.size == @places.size + found.places.size and are_in_order(result.places)
  }

  claim if fits {
    every at, place in @places { result.has_moved(@entries[at].node, place, stretch) }
  }

  claim if fits {
    every at, place in found.places { result.has(found.entries[at].node, place) }
  }

  var all = Outline<Node>.new(), next = 0, cursor = stretch.cursor()
  all.entries.reserve_exact(@size() + found.size())
  for index in 0..@size() {
    invariant all.places.size == index + next
      and 0 <= next <= found.places.size
      and cursor.stretch == stretch
    invariant if fits {
      are_in_order(all.places)
        and all.has_first(self, index, stretch)
        and all.has_found(found, next)
    }

    invariant if fits and @places.get(index) is some(coming) {
      cursor.at <= coming.enter
        and every place in all.places { place.enter < stretch.moved(coming.enter) }
    }

    invariant if fits {
      every later in next..found.places.size {
        is_below_any(found.places[later], @places, index, stretch)
      }
    }

    before = @place(index)
    place = Place {
      ..before,
      enter: cursor.advance(before.enter),
      leave: cursor.peek(before.leave),
      is_cut: before.is_cut and not cursor.is_at_insertion(before.enter),
    }

    proof if fits { later_nodes_stay_later(@places, index, stretch) }
    all.append(@entries[index].node, place)
    while before.is_cut and next < found.size() and found.place(next).enter < place.leave {
      invariant if fits {
        are_in_order(all.places)
          and all.has_first(self, index + 1, stretch)
          and all.has_found(found, next)
      }

      invariant if fits and found.places.get(next) is some(coming) {
        every done in all.places { done.enter < coming.enter }
      }

      all.append(found.entries[next].node, found.place(next))
      next += 1
    }
  }

  if next < found.size() { panic("each node that was found is below a cut one") }
  all
}

inline fn Outline.append(edit self, take node: read Node, place: Place) {
  claim @places == old @places + [place] and @has(node, place)
  claim keeps_nodes(old self, self)

  @set_place(@add(node), place)
}

// The claims above are written in terms of these definitions, which are never compiled.

pub spec fn keeps_nodes<Node>(before: Outline<Node>, after: Outline<Node>) -> Bool {
  before.entries.size <= after.entries.size
    and every at, entry in before.entries { identical(after.entries[at].node, entry.node) }
}

spec fn Outline.has(self, node: Node, place: Place) -> Bool {
  any at in 0..@places.size { @places[at] == place and identical(@entries[at].node, node) }
}

spec fn Outline.has_first(self, other: Outline<Node>, count: Int, stretch: Stretch) -> Bool {
  every at, place in other.places {
    if at < count { @has_moved(other.entries[at].node, place, stretch) }
  }
}

spec fn Outline.has_found(self, found: Outline<Node>, count: Int) -> Bool {
  every at, place in found.places {
    if at < count { @has(found.entries[at].node, place) }
  }
}

// A node's place after a pass has read below some cut ones. It stays cut unless it was one of them.
spec fn is_moved(before: Place, stretch: Stretch, after: Place) -> Bool {
  after.enter == stretch.moved(before.enter)
    and after.leave == stretch.moved(before.leave)
    and after.depth == before.depth
    and after.kind == before.kind
    and after.first_child == before.first_child
    and after.is_cut == (before.is_cut and not stretch.inserts_after(before.enter))
}

spec fn Outline.has_moved(self, node: Node, place: Place, stretch: Stretch) -> Bool {
  any at in 0..@places.size {
    is_moved(place, stretch, @places[at]) and identical(@entries[at].node, node)
  }
}

spec fn are_in_order(places: [Place]) -> Bool {
  every later, place in places {
    every earlier in 0..later { places[earlier].enter < place.enter }
  }
}

// What the walk is meant to give `merged`: two outlines in order, with each node that was found
// below a cut one, which had no events inside it.
spec fn fits_below(found: [Place], places: [Place], stretch: Stretch) -> Bool {
  are_in_order(places)
    and are_in_order(found)
    and (every place in places {
      place.enter < place.leave and (not place.is_cut or place.leave == place.enter + 1)
    })
    and every place in found { is_below_any(place, places, 0, stretch) }
}

// It's below one of the cut nodes from this index on.
spec fn is_below_any(place: Place, places: [Place], start: Int, stretch: Stretch) -> Bool {
  any at, cut in places {
    at >= start and cut.is_cut and stretch.moved(cut.enter) < place.enter < stretch.moved(cut.leave)
  }
}

spec fn stands_for(code: Int, large: [Place], place: Place) -> Bool {
  if is_large(code) {
    code & cut_flag != 0 and large.get(code >> depth_shift) == place
  } else {
    holds(code, place)
  }
}

spec fn is_large(code: Int) -> Bool { code & large_flag != 0 }

spec fn holds(code: Int, place: Place) -> Bool {
  opaque
  place.is_cut == (code & cut_flag != 0)
    and place.first_child == 0
    and place.kind == bits_of(code, kind_shift, depth_shift)
    and place.depth == bits_of(code, depth_shift, length_shift)
    and place.leave - place.enter == bits_of(code, length_shift, enter_shift)
    and place.enter == bits_of(code, enter_shift, code_width)
}

spec fn bits_of(code: Int, low: Int, high: Int) -> Int {
  require 0 <= low <= high

  (code >> low) & ((1 << (high - low)) - 1)
}

proof fn later_nodes_stay_later(places: [Place], index: Int, stretch: Stretch) {
  require are_in_order(places), 0 <= index < places.size
  claim every later in index + 1..places.size {
    stretch.moved(places[index].enter)
      < stretch.moved(places[index].enter + 1)
      <= stretch.moved(places[later].enter)
  }
}

proof fn no_bit_is_set(a: Int, b: Int, c: Int, d: Int) {
  require every n in [a, b, c, d] { Int.min_value() <= n <= Int.max_value() }
  require a | b | c | d == 0
  claim a == 0 and b == 0 and c == 0 and d == 0 by bits
}
