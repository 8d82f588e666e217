// Notes the nodes that later passes will want, so that those passes needn't walk the tree again.
import ./stretches { Stretch }
import ./ticks { Tick }

// All that a pass has to know of a node. It's *cut* if every pass so far has skipped its children,
// so that nothing is known of them.
pub data Place { enter: Tick, leave: Tick, depth: Int, kind: Int, is_cut: Bool }

// Nodes in the order that they're entered. The few places that don't fit in a code are in `large`.
pub type Outline<Node> { entries: List<Entry<Node>>, large: List<Place> }

pub type Entry<Node> { pub readonly node: read Node, code: Int }

// A code has these fields, from the lowest bit up. If it's large, the rest after the kind is an
// index into `large`.
const cut_flag = 1
const large_flag = 2
const kind_shift = 2
const depth_shift = 13
const length_shift = 21
const enter_shift = 33
const code_width = 63

inline fn field(code: Int, low: Int, high: Int) -> Int { (code >> low) & ((1 << (high - low)) - 1) }

pub fn Outline.new() -> Outline<Node> { Outline { entries: [], large: [] } }

pub inline fn Outline.size(self) -> Size { @entries.size }

// Adds a node as it's entered, and returns its index. Its place is set when it has been left.
pub inline fn Outline.add(edit self, take node: read Node) -> Size {
  @entries.push(Entry { node, code: 0 })
  @entries.size - 1
}

pub inline fn Outline.set_place(edit self, index: Int, place: Place) {
  length = place.leave - place.enter
  overflow = (place.kind >> (depth_shift - kind_shift))
    | (place.depth >> (length_shift - depth_shift))
    | (length >> (enter_shift - length_shift))
    | (place.enter >> (code_width - enter_shift))
  if overflow != 0 {
    @entries[index].code = large_flag | (@large.size << depth_shift)
    @large.push(place)
    return
  }

  @entries[index].code = Int(place.is_cut)
    | (place.kind << kind_shift)
    | (place.depth << depth_shift)
    | (length << length_shift)
    | (place.enter << enter_shift)
}

pub fn Outline.entry(self, index: Int) -> edit Entry<Node> { @entries[index] }

pub inline fn Outline.place(self, index: Int) -> Place {
  code = @entries[index].code
  if code & large_flag != 0 { return @large[code >> depth_shift] }
  enter = field(code, enter_shift, code_width)
  Place {
    enter,
    leave: enter + field(code, length_shift, enter_shift),
    depth: field(code, depth_shift, length_shift),
    kind: field(code, kind_shift, depth_shift),
    is_cut: code & cut_flag != 0,
  }
}

// A bit for each of up to 64 nodes from `start`, which is set at least for those that are cut or of
// a wanted kind. It takes no branch on a node, since the processor couldn't predict one.
pub inline fn Outline.sift(self, start: Int, is_wanted: fn(Int) -> Bool) -> u64 {
  var bits: u64 = 0
  for entry in reverse @entries[start..min(start + 64, @entries.size)] {
    is_flagged = entry.code & (cut_flag | large_flag) != 0
    bits = (bits <<% 1) | u64(is_flagged | is_wanted(field(entry.code, kind_shift, depth_shift)))
  }

  bits
}

// Takes in the nodes that a pass found below cut ones. Their ticks are already stretched.
pub fn Outline.merged(take self, take found: Outline<Node>, stretch: Stretch) -> Outline<Node> {
  from self, found

  var all = Outline<Node>.new(), next = 0, cursor = stretch.cursor()
  all.entries.reserve_exact(@size() + found.size())
  for index in 0..@size() {
    before = @place(index)
    place = Place {
      ..before,
      enter: cursor.advance(before.enter),
      leave: cursor.peek(before.leave),
      is_cut: before.is_cut and not cursor.is_at_insertion(before.enter),
    }

    all.set_place(all.add(@entries[index].node), place)
    while before.is_cut and next < found.size() and found.place(next).enter < place.leave {
      all.set_place(all.add(found.entries[next].node), found.place(next))
      next += 1
    }
  }

  all
}
