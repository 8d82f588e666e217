// The tree r(a(a1, a2), b(b1), c), with checks that note their events. A node is its own kind.
import onewalk { Check, Need, Plan, Reply, Report, Visit }
import ./ways { Way }

pub type Node = r | a | a1 | a2 | b | b1 | c

fn children_of(node: Node) -> List<Node> {
  match node {
    :r => [:a, :b, :c]
    :a => [:a1, :a2]
    :b => [:b1]
    :a1 | :a2 | :b1 | :c => []
  }
}

pub const all_fourteen = "+r +a +a1 -a1 +a2 -a2 -a +b +b1 -b1 -b +c -c -r"

// A check's state is the events that it was told of.
pub type Events = List<Text>
pub type NodeVisit = Visit<Text, Node, Events, Int>

pub fn check(name: Str, take needs: List<Need<Text>> = []) -> Check<Text, Node, Events> {
  Check { name, kinds: :all_kinds, needs, start: [] }
}

// Adds the event to the check's state, and returns it with the check's name, as in "A +a1".
pub fn note(visit: NodeVisit, edit events: Events) -> Text {
  event = "{if visit.event is :enter { "+" } else { "-" }}{visit.node}"
  events.push(event)
  "{visit.check} {event}"
}

// What a run has asked about the tree: "a" for the kind of a, and "a.0" for its first child.
pub port Questions {
  add(question: Str)
  list() -> List<Text>
}

pub data QuestionList { asked: List<Text> = [] }

pub QuestionList is Questions {
  fn add(edit self, question: Str) { @asked.push(question) }
  fn list(self) -> List<Text> { @asked }
}

pub fn asked() -> Text { Questions.list().join(" ") }

pub fn kind_of(node: Node) -> Node {
  Questions.add("{node}")
  node
}

pub fn child_at(node: Node, at: Int) -> Node? {
  Questions.add("{node}.{at}")
  children_of(node).get(at)
}

pub const every_question = "r r.0 a a.0 a1 a1.0 a.1 a2 a2.0 a.2 r.1 b b.0 b1 b1.0 b.1 r.2 c c.0 r.3"

// It holds the call that failed, so that one failure can be told from another.
pub data BadLink { call: Text }

pub BadLink is Shown {
  fn text(self) -> Text { "bad link" }
}

// The calls at which checks fail, skip and are done.
pub data Script { fail_at: List<Text> = [], skip_at: List<Text> = [], done_at: List<Text> = [] }

pub fn Script.reply(self, call: Str) -> Reply<Int> {
  if @fail_at.has(call) { fail BadLink { call } }
  if @skip_at.has(call) { :skip } else if @done_at.has(call) { :done } else { :go_on }
}

pub type EventPlan = Plan<Text, Node, Events>

// Runs the checks as the script says, and returns their lines. One that's off mustn't be called,
// and one that fails has to be given its own failure.
pub fn run(way: Way, plan: EventPlan, off: [Text], script: Script = Script {}) -> List<Text> {
  reports = way.reports(
    plan,
    some(off),
    Node.r,
    kind_of,
    child_at,
    (visit: NodeVisit, edit events: Events) => {
      expect not off.has(visit.check)
      script.reply(note(visit, edit events))
    },
  )

  for (name, report) in reports {
    if report.outcome is :failed(failure) {
      expect failure.call == "{name} {report.state[report.state.size - 1]}"
    }
  }

  lines_of(reports)
}

pub fn run_with<E: Shown>(
  way: Way,
  plan: EventPlan,
  off: [Text],
  reply: fn(NodeVisit, edit Events) -> Reply<Int> fails E,
) -> List<Text> {
  lines_of(way.reports(plan, some(off), Node.r, kind_of, child_at, reply))
}

// Each check's name and events, and its outcome unless it finished.
fn lines_of<E: Shown>(reports: [(Text, Report<Text, Events, E>)]) -> List<Text> {
  reports.map(((name, report)) => {
    line = "{name} {report.state.join(" ")}"
    if report.outcome is :finished { line } else { "{line}, {report.outcome}" }
  })
}
