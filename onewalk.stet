// Runs many independent checks over a tree in shared walks.
//
// Declare each check as a `Check`, and group them into passes with `Plan.new`. `Plan.explain` says
// why each extra pass is needed, and `Plan.run` or `Plan.run_keeping_going` walks a tree.
// `Plan.run_without` and `Plan.run_keeping_going_without` do so with some checks switched off.
//
// INTERNALS.md explains the words that the code uses, and says which file does what.

pub module

part planning
part planning_terms
part lineups
part lineup_terms
part explaining
part visiting
part calling
part calling_terms
part cutting_short
part exploring
part replaying
part cells
part passes
part walking
part keeping_going
part switching_off
part proofs/plan_lemmas, proofs/walk_lemmas

import ./access { Access }
import ./audiences { Audiences, Seats, row_size }
import ./check_sets { CheckSet }
import ./endings { Endings }
import ./journals { Journal }
import ./outlines { Outline, Place }
import ./schedule { Dependency }
import ./skips { Skips }
import ./stretches { Stretch }
import ./ticks { Span, Tick }

// One check. `Name` is your type for telling checks apart, which is usually a variant, and `Kind`
// is your type for kinds of nodes. Each run gives the check its own copy of `start` as its state.
pub data Check<Name, Kind, State> {
  name: Name,
  kinds: Kinds<Kind>,
  needs: List<Need<Name>> = [],
  start: State,
}

// The nodes that a check is told about. The walk goes on through the others, to their children.
pub type Kinds<Kind> = all_kinds | only(List<Kind>)

// What a check needs from another one, its prerequisite.
pub type Need<Name> =
  // The results that it gave on entering a node's ancestors. This costs no pass.
  | ancestors(Name)
  // The results that it gave in a node's descendants, on leaving the node. This costs no pass.
  | descendants(Name)
  // Its final state, and its results at any time. It has to finish in an earlier pass.
  | whole_tree(Name)

pub fn Need.prerequisite(self) -> read Name {
  match self {
    :ancestors(name) | :descendants(name) | :whole_tree(name) => name
  }
}

// Why some checks can't be planned.
pub type Refusal<Name> =
  // Two checks have this name.
  | duplicate(Name)
  // The first check needs the second, which isn't among those given.
  | missing(Name, Name)
  // Each of these checks needs the next, and the last needs the first.
  | circular(List<Name>)

pub Refusal<Name: Shown> is Shown {
  fn text(self) -> Text {
    match self {
      :duplicate(name) => "two checks are named {name}"
      :missing(check, name) => "{check} needs {name}, which isn't among the checks"
      :circular(names) => {
        steps = names.map(name => "{name}") + names.first_items(1).map(name => "{name}")
        "the needs are circular: {steps.join(" needs ")}"
      }
    }
  }
}
