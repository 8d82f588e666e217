// The small documents in load.stet, each with three checks off. This compares switching them off
// with making a plan of the others for each document, and with an ordinary run of all sixty.
import onewalk { Plan }
import random
import ./load { Node, Tally }
import ./numbers { dispatch, kinds, lints }

data Document { root: Node<Int>, off: List<Int> }
data WrongSum { switched: Int, planned: Int }

// No other check needs these.
const optional_lints =
  lints.filter(lint => load.role_of(lint) is not :gives and lint is not 52 | 53)

fn kind_of(node: Node<Int>) -> Int { node.kind }
fn child_at(node: Node<Int>, at: Int) -> read Node<Int>? { node.children.get(at) }

// Prints the best round, and returns the sum of all the final states.
fn time_case<E>(
  case: Str,
  documents: [Document],
  rounds: Int,
  lint: fn(Document) -> Map<Int, Tally> fails E,
) -> Int {
  var times = List<Duration>(), sum = 0
  for _ in 0..rounds {
    start = Clock.monotonic()
    sum = 0
    for document in documents {
      for _, tally in lint(document) { sum += tally.sum() }
    }

    times.push(Clock.monotonic() - start)
  }

  Console.print("{case}: {(times.min() else 0s).ms()} ms")
  sum
}

pub fn time(count: Size, rounds: Int) {
  var rng = random.new(1)
  documents = List.filled_by(count, _ => Document {
    root: load.grow(edit rng, kinds, 50, 0),
    off: List.filled_by(3, _ => optional_lints[rng.below(optional_lints.size)]),
  })

  checks = load.checks(lints, kinds)
  plan = Plan.new(checks)
  _ = time_case("{count} of 50 nodes, with none off", documents, rounds, document => {
    plan.run(document.root, kind_of, child_at, dispatch)
  })

  switched = time_case("with three switched off", documents, rounds, document => {
    plan.run_without(document.off, document.root, kind_of, child_at, dispatch)
  })

  planned = time_case("with a new plan of the others", documents, rounds, document => {
    others = checks.filter(check => not document.off.has(check.name))
    Plan.new(others).run(document.root, kind_of, child_at, dispatch)
  })

  if switched != planned { fail WrongSum { switched, planned } }
}

fn main() { time(60_000, load.rounds_asked()) }
