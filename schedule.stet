// Decides which pass each check runs in. Checks are just numbers here, so none of this depends on
// the user's types.
import graph

// One check's need for another. If it waits, the other has to finish in an earlier pass.
pub data Dependency { prerequisite: Size, waits: Bool }

// `order` lists the checks so that each comes after its prerequisites, and `pass_of` gives each
// check's pass, counting from 0.
pub data Schedule { order: List<Size>, pass_of: List<Size> }

// Each of these checks needs the next, and the last needs the first.
pub data Circle { checks: List<Size> }

// Puts each check in the earliest pass that it can run in. `needs` has a list for each check.
pub fn schedule(needs: [List<Dependency>]) -> Schedule fails Circle {
  require needs.all(list => list.all(need => need.prerequisite < needs.size))

  order = dependency_order(needs)
  Schedule { pass_of: earliest_passes(needs, order), order }
}

// Whether this need of `check` is enough to keep it out of all earlier passes, and there are some.
pub fn Dependency.holds_back(self, check: Size, pass_of: [Size]) -> Bool {
  pass_of[check] > 0 and @earliest_pass(pass_of) == pass_of[check]
}

// The earliest pass that this one need allows.
fn Dependency.earliest_pass(self, pass_of: [Size]) -> Size { pass_of[@prerequisite] + Int(@waits) }

fn dependency_order(needs: [List<Dependency>]) -> List<Size> fails Circle {
  var edges = List<(Int, Int)>()
  for check, list in needs {
    for need in list { edges.push((check, need.prerequisite)) }
  }

  network = graph.Graph.from_edges(needs.size, edges) else panic("over 2^30 checks or needs")
  order = network.reverse_toposort() catch cycle {
    fail Circle { checks: cycle.nodes.map(check => Size(check)) }
  }

  order.map(check => Size(check))
}

fn earliest_passes(needs: [List<Dependency>], order: [Size]) -> List<Size> {
  var pass_of = List<Size>.filled(needs.size, 0)
  for check in order {
    var pass: Size = 0
    for need in needs[check] { pass = max(pass, need.earliest_pass(pass_of)) }
    pass_of[check] = pass
  }

  pass_of
}
