// Says what a check may read of another's. A check can read only what's sure to be complete if the
// two share a pass, so it can't tell whether they do.

// Each of Visit's ways to read, with the need that it takes.
pub table Reading | description: Str           | takes: Str {
  ancestors       | "results from ancestors"   | "a need for :ancestors or :whole_tree"
  on_entering     | "result on entering"       | "a need of any kind"
  descendants     | "results from descendants" | "a need for :whole_tree, or :descendants when leaving"
  on_leaving      | "result on leaving"        | "a need for :whole_tree, or any need when leaving"
  final_state     | "final state"              | "a need for :whole_tree"
}

// The kinds of need that one check has declared for one prerequisite.
pub data Access { ancestors: Bool = false, descendants: Bool = false, whole_tree: Bool = false }

pub fn Access.allows(self, reading: Reading, is_leaving: Bool) -> Bool {
  // Without a need, nothing can be read.
  claim if not (@ancestors or @descendants or @whole_tree) { not result }

  // A prerequisite that may share the pass hasn't finished, and when a node is entered it hasn't
  // been below the node or left it.
  claim if result and not @whole_tree {
    reading is not :final_state and (is_leaving or reading is :ancestors | :on_entering)
  }

  // Each need gives what it's for.
  claim if @whole_tree { result }
  claim if @ancestors and reading is :ancestors { result }
  claim if @descendants and reading is :descendants and is_leaving { result }

  // Any need gives the results at the node itself, once they've been given.
  claim if (@ancestors or @descendants) and reading is :on_entering { result }
  claim if (@ancestors or @descendants) and reading is :on_leaving and is_leaving { result }

  // A need for ancestors doesn't give descendants, nor the other way around.
  claim if result and reading is :ancestors { @ancestors or @whole_tree }
  claim if result and reading is :descendants { @descendants or @whole_tree }

  @whole_tree or match reading {
    :ancestors => @ancestors
    :on_entering => @ancestors or @descendants
    :descendants => @descendants and is_leaving
    :on_leaving => (@ancestors or @descendants) and is_leaving
    :final_state => false
  }
}
