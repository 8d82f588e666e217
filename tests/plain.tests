// Compares a run with a plain version of it, which walks the tree again in each pass and keeps its
// results by node. It checks the order of all the calls, and what's asked of the tree and when, on
// plans and trees that are large enough to cross the sizes at which the package changes its ways.
import onewalk { Check, Kinds, Need, Plan, Reply, Visit }
import random
import ./ways { Way }

// Nodes are numbers, and the root is 0.
data Node { kind: Int, parent: Int?, children: List<Int> = [] }

// A check's name is its index, and its state is a digest of all that it has seen and read.
type RandomCheck = Check<Int, Int, Int>
type NodeVisit = Visit<Int, Int, Int, Int>

// `trunk` nodes begin the tree in a single line. A check skips one time in `skip_odds`, and has a
// need for the whole tree one time in `wait_odds`. The `skippers` always skip node 1 as well, and
// the `root_skippers` skip the root. At the nodes in `traps`, checks often fail or are done. With
// an `off`, even an empty one, the run is given that list to switch off.
data Shape {
  nodes: Int,
  trunk: Int = 1,
  checks: Int,
  kinds: Int,
  skip_odds: Int,
  wait_odds: Int,
  skippers: List<Int> = [],
  root_skippers: Set<Int> = Set(),
  traps: List<Int> = [],
  off: List<Int>? = none,
}

fn random_tree(edit rng: random.Rng, shape: Shape) -> List<Node> {
  var tree: List<Node> = [Node { kind: rng.below(shape.kinds), parent: none }]
  for node in 1..shape.nodes {
    parent = if node < shape.trunk { node - 1 } else { rng.below(node) }
    tree.push(Node { kind: rng.below(shape.kinds), parent })
    tree[parent].children.push(node)
  }

  tree
}

// A root with two children, of which the first, node 1, has `size` leaves.
fn tree_with_branch(size: Int) -> List<Node> {
  var tree: List<Node> = [Node { kind: 0, parent: none }]
  for parent in [0, 0].list() + List.filled(size, 1) {
    tree[parent].children.push(tree.size)
    tree.push(Node { kind: 0, parent })
  }

  tree
}

fn random_checks(edit rng: random.Rng, shape: Shape) -> List<RandomCheck> {
  var checks = List<RandomCheck>()
  for name in 0..shape.checks {
    var needs = List<Need<Int>>(), listed = List<Int>()
    for _ in 0..min(name, if rng.below(8) == 0 { 9 } else { rng.below(3) }) {
      other = rng.below(name)
      if rng.below(shape.wait_odds) == 0 {
        needs.push(:whole_tree(other))
      } else {
        needs.push(if rng.below(2) == 0 { :ancestors(other) } else { :descendants(other) })
      }
    }

    most_kinds = if rng.below(2) == 0 { 4 } else { shape.kinds }
    for _ in 0..rng.below(most_kinds + 1) { listed.push(rng.below(shape.kinds)) }
    kinds: Kinds<Int> = if rng.below(6) == 0 { :all_kinds } else { :only(listed) }
    checks.push(Check { name, kinds, needs, start: name })
  }

  checks
}

fn seeing_all(name: Int, take needs: List<Need<Int>>) -> RandomCheck {
  Check { name, kinds: :all_kinds, needs, start: name }
}

// Passes of `width` checks, which are declared in any order, and the checks that are to skip the
// root. Each waits for one in the pass before. So few are busy that they often all skip a branch.
fn wide_passes(edit rng: random.Rng, pass_count: Int, width: Int) -> (List<RandomCheck>, Set<Int>) {
  var names = List.filled_by(pass_count * width, name => name)
  rng.shuffle(edit names)
  var checks = List<RandomCheck>(), busy = List<Int>(), root_skippers = Set<Int>()
  for at, name in names {
    var check = seeing_all(name, if at < width { [] } else { [:whole_tree(names[at - width])] })
    if at % width == width - 1 or rng.below(width) < 2 {
      if rng.below(3) == 0 { check.kinds = :only([rng.below(2)]) }
      for other in busy {
        is_earlier = names[..at - at % width].has(other)
        needs = [Need<Int>.ancestors(other), :descendants(other), :whole_tree(other)]
        check.needs.push(needs[rng.below(if is_earlier { 3 } else { 2 })])
      }

      busy.push(name)
    } else {
      root_skippers.add(name)
      if name % 4 == 0 { check.kinds = :only([]) }
    }

    checks.push(check)
  }

  (checks.sorted_by(check => check.name), root_skippers)
}

// Checks 0 to 64 share the first pass, and 65 to 129 the second.
fn two_wide_passes() -> List<RandomCheck> {
  List.filled_by(130, name => Check {
    name,
    kinds: :all_kinds,
    needs: if name < 65 { [] } else { [:whole_tree(0)] },
    start: name,
  })
}

// Up to `most` checks in any order, with repeats, and then all those that need them.
fn random_off(edit rng: random.Rng, checks: [RandomCheck], most: Size) -> List<Int> {
  count = rng.below(most + 1)
  var off = List.filled_by(count, _ => rng.below(checks.size))
  while checks.first_where(check => {
    not off.has(check.name) and check.needs.any(need => off.has(need.prerequisite()))
  }) is some(check) {
    off.push(check.name)
  }

  off
}

// One call of a function that the run was given. `digest` is the check's state after the call.
type Call = kind_of(Int) | child_at(Int, Int) | dispatch(Told)
data Told { check: Int, node: Int, is_leaving: Bool, digest: Int }

// What a run did, in order, and how it ended.
data Trace { calls: List<Call> = [], states: List<Int> = [], unfinished: Set<Int> = Set() }

fn mix(edit digest: Int, number: Int) { digest = (digest * 31 + number + 7) % 1_000_003 }

fn mix_all(edit digest: Int, numbers: [Int]) {
  mix(edit digest, numbers.size)
  for number in numbers { mix(edit digest, number) }
}

// Returns none if the check is to fail.
fn reply_for(told: Told, shape: Shape) -> Reply<Int>? {
  digest = told.digest
  if shape.traps.has(told.node) {
    match digest / 10 % 7 {
      0 => return none
      1 => return :done
      2 => return :give_and_done(digest)
      else => {}
    }
  }

  skips = digest % shape.skip_odds == 0
    or (told.node == 1 and shape.skippers.has(told.check))
    or shape.root_skippers.has(told.check)
  match (skips, digest / 1000 % 3 > 0) {
    (true, true) => :give_and_skip(digest)
    (true, false) => :skip
    (false, true) => :give(digest)
    (false, false) => :go_on
  }
}

// Reads all that a check's needs allow.
fn digest_visit(visit: NodeVisit, needs: [Need<Int>], edit digest: Int) {
  is_leaving = visit.event is :leave
  mix_all(edit digest, [visit.node, visit.depth, Int(is_leaving)])
  for need in needs {
    other = need.prerequisite()
    waited = need is :whole_tree(_)
    mix(edit digest, visit.on_entering(other) else -1)
    if waited { mix(edit digest, visit.final_state(other)) }
    if waited or is_leaving { mix(edit digest, visit.on_leaving(other) else -1) }
    if need is not :descendants(_) { mix_all(edit digest, visit.ancestors(other).map(it => it)) }
    if waited or (is_leaving and need is :descendants(_)) {
      mix_all(edit digest, visit.descendants(other))
    }
  }
}

// The three closures of a run can't all edit one variable, so they write to a port.
port CallLog {
  add(call: Call)
}

type CallList { calls: List<Call> = [] }

CallList is CallLog {
  fn add(edit self, call: Call) { @calls.push(call) }
}

data Halt { at: Told }

fn logged_kind(tree: [Node], node: Int) -> Int {
  CallLog.add(:kind_of(node))
  tree[node].kind
}

fn logged_child(tree: [Node], node: Int, at: Int) -> read Int? {
  CallLog.add(:child_at(node, at))
  tree[node].children.get(at)
}

fn logged_dispatch(
  visit: NodeVisit,
  edit digest: Int,
  checks: [RandomCheck],
  shape: Shape,
  last: Told?,
) -> Reply<Int> {
  digest_visit(visit, checks[visit.check].needs, edit digest)
  is_leaving = visit.event is :leave
  told = Told { check: visit.check, node: visit.node, is_leaving, digest }
  CallLog.add(:dispatch(told))
  if told == last { fail Halt { at: told } }
  reply_for(told, shape) else fail Halt { at: told }
}

// If dispatch is called as `last` says, it fails. If that ends the run, the trace has no states.
fn real_run(
  way: Way,
  checks: [RandomCheck],
  tree: [Node],
  shape: Shape,
  last: Told? = none,
) -> Trace {
  var log = CallList {}
  reports = with CallLog = edit log {
    way.reports(
      Plan.new(checks),
      shape.off,
      0,
      node => logged_kind(tree, node),
      (node, at) => logged_child(tree, node, at),
      (visit: NodeVisit, edit digest: Int) => {
        logged_dispatch(visit, edit digest, checks, shape, last)
      },
    ) catch Halt(halt) {
      expect halt.at == last
      []
    }
  }

  var trace = Trace { calls: log.calls }
  for (check, report) in reports {
    trace.states.push(report.state)
    if report.outcome is not :finished { trace.unfinished.add(check) }
  }

  trace
}

// What one check gave at one node, and all that it gave below it.
data Given { entering: Int? = none, leaving: Int? = none, below: List<Int> = [] }

type Model {
  checks: [RandomCheck],
  tree: [Node],
  shape: Shape,
  // By check, and then by node.
  given: List<List<Given>>,
  trace: Trace,
  asked: Set<Call> = Set(),
  // The numbers of the events of entering and leaving each node, in a walk of the whole tree.
  events: List<(Int, Int)>,
  // The checks in the current pass.
  pass: List<Int> = [],
  done: Set<Int> = Set(),
  // The event at which each check failed or was cut short. Before the root is -1.
  lost_at: Map<Int, Int> = Map(),
}

// Returns the number after the last event in this branch.
fn number_events(tree: [Node], node: Int, first: Int, edit events: [(Int, Int)]) -> Int {
  var next = first + 1
  for child in tree[node].children { next = number_events(tree, child, next, edit events) }
  events[node] = (first, next)
  next + 1
}

fn Model.event_at(self, node: Int, is_leaving: Bool) -> Int {
  if is_leaving { @events[node].1 } else { @events[node].0 }
}

fn Model.is_going(self, check: Int) -> Bool { not @done.has(check) and not @lost_at.has(check) }

// Cuts short each check in the pass that's due by this event, whether or not it's skipping.
fn Model.catch_up(edit self, event: Int) {
  if @lost_at.is_empty() { return }
  for check in @pass.filter(check => @is_going(check)) {
    losses = @checks[check].needs.filter_map(need => {
      lost_at = try @lost_at.get(need.prerequisite())
      some(if need is :whole_tree(_) { -1 } else { lost_at })
    })

    if losses.min() is some(first) and first <= event { @lost_at[check] = first }
  }
}

// The model walks the tree again in each pass, but a run should only ask each question once.
fn Model.ask(edit self, question: Call) {
  if @asked.add(question) { @trace.calls.push(question) }
}

fn Model.ancestors_of(self, node: Int) -> List<Int> {
  var found = List<Int>(), at = node
  while @tree[at].parent is some(parent) {
    found.push(parent)
    at = parent
  }

  found
}

// Gives a check one event, and returns whether it skips.
fn Model.tell(edit self, check: Int, node: Int, is_leaving: Bool) -> Bool {
  if not @is_going(check) { return false }
  if @checks[check].kinds is :only(kinds) and not kinds.has(@tree[node].kind) { return false }
  ancestors = @ancestors_of(node)
  var digest = @trace.states[check]
  mix_all(edit digest, [node, ancestors.size, Int(is_leaving)])
  for need in @checks[check].needs {
    other = need.prerequisite()
    waited = need is :whole_tree(_)
    given = @given[other]
    mix(edit digest, given[node].entering else -1)
    if waited { mix(edit digest, @trace.states[other]) }
    if waited or is_leaving { mix(edit digest, given[node].leaving else -1) }
    if need is not :descendants(_) {
      mix_all(edit digest, ancestors.filter_map(above => given[above].entering))
    }

    if waited or (is_leaving and need is :descendants(_)) {
      mix_all(edit digest, given[node].below)
    }
  }

  @trace.states[check] = digest
  told = Told { check, node, is_leaving, digest }
  @trace.calls.push(:dispatch(told))
  reply = reply_for(told, @shape) else {
    @lost_at[check] = @event_at(node, is_leaving)
    @catch_up(@event_at(node, is_leaving))
    return false
  }

  if reply is :done | :give_and_done(_) { @done.add(check) }
  if reply is :give(result) | :give_and_skip(result) | :give_and_done(result) {
    edit given = @given[check]
    if is_leaving { given[node].leaving = result } else { given[node].entering = result }
    for above in ancestors { given[above].below.push(result) }
  }

  reply is :skip | :give_and_skip(_)
}

fn Model.walk(edit self, watching: [Int], node: Int) {
  @ask(:kind_of(node))
  @catch_up(@event_at(node, false))
  var staying = List<Int>()
  for check in watching {
    if not @tell(check, node, false) { staying.push(check) }
  }

  for at in 0..=@tree[node].children.size {
    if not staying.any(check => @is_going(check)) { break }
    @ask(:child_at(node, at))
    if @tree[node].children.get(at) is some(child) { @walk(staying, child) }
  }

  @catch_up(@event_at(node, true))
  for check in watching { _ = @tell(check, node, true) }
}

fn plain_run(checks: [RandomCheck], tree: [Node], shape: Shape) -> Trace {
  given = List.filled(checks.size, List.filled(tree.size, Given {}))
  trace = Trace { states: checks.map(check => check.start) }
  var events = List.filled(tree.size, (0, 0))
  _ = number_events(tree, 0, 0, edit events)
  var plain = Model { checks, tree, shape, given, trace, events }
  on = checks
    .map(check => check.name)
    .filter(name => not (shape.off is some(off) and off.has(name)))
  for pass in Plan.new(checks).passes() {
    going = pass.checks.filter(name => on.has(name))
    plain.pass = going

    // Nothing is asked for a check with no kinds, but it can still be cut short.
    watching = going.filter(name => checks[name].kinds is not :only([]))
    if not watching.is_empty() { plain.walk(watching, 0) }
    plain.catch_up(plain.event_at(0, true))
  }

  states = on.map(name => plain.trace.states[name])
  Trace { ..plain.trace, states, unfinished: Set.of(plain.lost_at.keys()) }
}

fn agree_on(way: Way, checks: [RandomCheck], tree: [Node], shape: Shape) -> Bool {
  real_run(way, checks, tree, shape) == plain_run(checks, tree, shape)
}

fn runs_agree(shape: Shape, seed: u32) -> Bool {
  var rng = random.new(seed)
  tree = random_tree(edit rng, shape)
  checks = random_checks(edit rng, shape)
  agree_on(:until_failure, checks, tree, shape)
}

test "a few checks in many passes, which often leave branches out" (seed: u32) {
  expect runs_agree(Shape { nodes: 120, checks: 7, kinds: 3, skip_odds: 5, wait_odds: 2 }, seed)
}

test "a run asks for each node's kind and each of its children at most once" (seed: u32) {
  var rng = random.new(seed)
  shape = Shape { nodes: 120, checks: 7, kinds: 3, skip_odds: 2 + rng.below(8), wait_odds: 2 }
  tree = random_tree(edit rng, shape)
  calls = real_run(:until_failure, random_checks(edit rng, shape), tree, shape).calls
  questions = calls.filter(call => call is not :dispatch(_))
  expect Set.of(questions).size == questions.size
}

test "a pass with over 64 checks" {
  (checks, skip_odds) = each((64, 9), (65, 2), (128, 2), (129, 9), (300, 2), (300, 9))
  shape = Shape { nodes: 60, trunk: 15, checks, kinds: 3, skip_odds, wait_odds: each(40, 100_000) }
  expect runs_agree(shape, u32(each(0..4)))
}

test "a tree of thousands of nodes" {
  shape = Shape { nodes: 9000, checks: 6, kinds: 5, skip_odds: each(12, 5000), wait_odds: 2 }
  expect runs_agree(shape, u32(each(0..4)))
}

test "a tree that's hundreds deep" {
  shape = Shape { nodes: 400, trunk: 300, checks: 6, kinds: 4, skip_odds: 300, wait_odds: 2 }
  expect runs_agree(shape, u32(each(0..6)))
}

test "thousands of kinds" {
  shape = Shape { nodes: 600, checks: 14, kinds: each(200, 4000), skip_odds: 9, wait_odds: 2 }
  expect runs_agree(shape, u32(each(0..4)))
}

test "wide passes leave branches out, and later ones are the first to read them" (seed: u32) {
  var rng = random.new(seed)
  (checks, root_skippers) = wide_passes(edit rng, 3 + rng.below(2), 65 + rng.below(100))
  shape = Shape {
    nodes: 30,
    checks: checks.size,
    kinds: 2,
    skip_odds: 3,
    wait_odds: 1,
    root_skippers,
  }

  tree = random_tree(edit rng, shape)
  expect agree_on(:until_failure, checks, tree, shape)
}

// Whether the runs agree on a random tree with this many traps, when they keep going.
fn agree_on_endings(edit rng: random.Rng, checks: [RandomCheck], base: Shape, traps: Size) -> Bool {
  shape = Shape { ..base, traps: List.filled_by(traps, _ => rng.below(base.nodes)) }
  tree = random_tree(edit rng, shape)
  agree_on(:keeping_going, checks, tree, shape)
}

test "passes stop reading as their checks end, and later ones read on" (seed: u32) {
  var rng = random.new(seed)
  shape = Shape { nodes: 150, checks: 8, kinds: 3, skip_odds: 3 + rng.below(30), wait_odds: 3 }
  checks = random_checks(edit rng, shape)
  expect agree_on_endings(edit rng, checks, shape, seed % 12)
}

test "checks end in any row of a pass with over 64" {
  var rng = random.new(each(0..8))
  shape = Shape { nodes: 40, checks: each(65, 200), kinds: 3, skip_odds: 9, wait_odds: 40 }
  checks = random_checks(edit rng, shape)
  expect agree_on_endings(edit rng, checks, shape, each(1, 20))
}

test "wide passes stop reading when their few busy checks end" (seed: u32) {
  var rng = random.new(seed)
  (checks, root_skippers) = wide_passes(edit rng, 3, 65 + rng.below(100))
  shape = Shape {
    nodes: 30,
    checks: checks.size,
    kinds: 2,
    skip_odds: 6,
    wait_odds: 1,
    root_skippers,
  }

  expect agree_on_endings(edit rng, checks, shape, 1 + seed % 6)
}

// Whether the runs agree with some checks off, in both ways of running.
fn agree_without_some(
  edit rng: random.Rng,
  checks: [RandomCheck],
  base: Shape,
  most: Size,
) -> Bool {
  shape = Shape { ..base, off: random_off(edit rng, checks, most) }
  tree = random_tree(edit rng, shape)
  agree_on(:until_failure, checks, tree, shape) and agree_on_endings(edit rng, checks, shape, 4)
}

test "nothing is called or asked for a check that's off" (seed: u32) {
  var rng = random.new(seed)
  shape = Shape { nodes: 80, checks: 8, kinds: 3, skip_odds: 2 + rng.below(8), wait_odds: 2 }
  checks = random_checks(edit rng, shape)
  expect agree_without_some(edit rng, checks, shape, 4)
}

test "checks can be off in any row of a wide pass, even all of a row" (seed: u32) {
  var rng = random.new(seed)
  (checks, root_skippers) = wide_passes(edit rng, 3, 65 + rng.below(70))
  shape = Shape {
    nodes: 20,
    checks: checks.size,
    kinds: 2,
    skip_odds: 6,
    wait_odds: 1,
    root_skippers,
  }

  expect agree_without_some(edit rng, checks, shape, if seed % 2 == 0 { 10 } else { 1000 })
}

test "with an empty list, a run makes the calls and gives the answers of an ordinary one" (
  seed: u32,
) {
  var rng = random.new(seed)
  shape = Shape { nodes: 60, checks: 8, kinds: 3, skip_odds: 6, wait_odds: 3, traps: [seed % 90] }
  tree = random_tree(edit rng, shape)
  checks = random_checks(edit rng, shape)
  expect real_run(:keeping_going, checks, tree, Shape { ..shape, off: some([]) })
    == real_run(:keeping_going, checks, tree, shape)

  calm = Shape { ..shape, traps: [] }
  expect real_run(:until_failure, checks, tree, Shape { ..calm, off: some([]) })
    == real_run(:until_failure, checks, tree, calm)
}

// Where a call of dispatch is. A node is new if no earlier pass has read it.
data Site { is_leaving: Bool, is_later_pass: Bool, is_new_node: Bool, is_past_64th: Bool }

// Has dispatch fail at each of these checks' calls in turn, and returns where those calls were.
fn fail_at_each_call(
  checks: [RandomCheck],
  tree: [Node],
  shape: Shape,
  failing: [Int],
) -> Set<Site> {
  passes = Plan.new(checks).passes()
  calls = plain_run(checks, tree, shape).calls
  var sites = Set<Site>(), new_nodes = Set<Int>(), last_pass = 0
  for at, call in calls {
    if call is :kind_of(node) { new_nodes.add(node) }
    :dispatch(told) = call else continue
    pass = passes.find_where(it => it.checks.has(told.check)) else panic("it has a pass")
    if pass != last_pass { new_nodes.clear() }
    last_pass = pass
    if not failing.has(told.check) { continue }
    expect real_run(:until_failure, checks, tree, shape, told) == Trace { calls: calls[..=at] }
    sites.add(Site {
      is_leaving: told.is_leaving,
      is_later_pass: pass > 0,
      is_new_node: new_nodes.has(told.node),
      is_past_64th: not passes[pass].checks.first_items(64).has(told.check),
    })
  }

  sites
}

test "a failure of any call of dispatch ends the run there, with that failure" (seed: u32) {
  var rng = random.new(seed)
  shape = Shape { nodes: 14, checks: 5, kinds: 2, skip_odds: 4, wait_odds: 2 }
  tree = random_tree(edit rng, shape)
  checks = random_checks(edit rng, shape)
  _ = fail_at_each_call(checks, tree, shape, checks.map(check => check.name))
}

test "dispatch can fail on entering or leaving, in any pass, branch or row of checks" {
  // Only the first and last of each pass go below the root.
  busy = [0, 64, 65, 129]
  root_skippers =
    Set.of(two_wide_passes().map(check => check.name).filter(name => not busy.has(name)))
  shape = Shape {
    nodes: 12,
    trunk: 3,
    checks: 130,
    kinds: 1,
    skip_odds: 3,
    wait_odds: 1,
    root_skippers,
  }

  var sites = Set<Site>()
  for seed in 0..8 {
    var rng = random.new(seed)
    tree = random_tree(edit rng, shape)
    sites.add_all(fail_at_each_call(two_wide_passes(), tree, shape, busy))
  }

  // That's every site, since the first pass has only new nodes.
  expect sites.size == 12
}

// Whether the runs agree when node 1 has `size` leaves, and only the skippers skip anything.
fn agree_around_branch(checks: [RandomCheck], size: Int, take skippers: List<Int>) -> Bool {
  tree = tree_with_branch(size)
  shape = Shape {
    nodes: tree.size,
    checks: checks.size,
    kinds: 1,
    skip_odds: 1 << 40,
    wait_odds: 1,
    skippers,
  }

  agree_on(:until_failure, checks, tree, shape)
}

// A later pass takes the outline 64 nodes at a time, and passes over those in a skipped branch.
test "a skip in a later pass hides nothing after its branch, whatever the branch's size" {
  checks = [seeing_all(0, []), seeing_all(1, [:whole_tree(0)])]
  expect agree_around_branch(checks, each(0..200), [1])
}

test "any one check in a later pass has a branch read that all the others skip" {
  checks =
    List.filled_by(131, name => seeing_all(name, if name == 0 { [] } else { [:whole_tree(0)] }))
  watcher = each(1, 64, 65, 128, 129, 130)
  skippers = checks.map(check => check.name).filter(name => name != watcher)
  expect agree_around_branch(checks, 2, skippers)
}

test "a later pass can be the first to read a branch of thousands of nodes" {
  checks = [
    seeing_all(0, []),
    seeing_all(1, [:whole_tree(0)]),
    seeing_all(2, [:descendants(1), :ancestors(1)]),
    seeing_all(3, [:whole_tree(0), :whole_tree(2)]),
  ]

  expect agree_around_branch(checks, 5000, [0])
}
