// Four checks on a shopping list. One fails, one is cut short by that, and one is done early.
import onewalk { Check, Plan, Reply, Visit }

data Item { name: Text, price: Text = "0", parts: List<Item> = [] }
type Job = count | find_tea | prices | total

data BadPrice { item: Text }

BadPrice is Shown {
  fn text(self) -> Text { "{@item} has a bad price" }
}

fn dispatch(visit: Visit<Job, Item, Int, Int>, edit tally: Int) -> Reply<Int> {
  if visit.event is :leave { return :go_on }
  item = visit.node
  match visit.check {
    :count => tally += 1
    :find_tea => {
      if item.name == "tea" { return :done }
      tally += 1
    }
    :prices => return :give(item.price.to_int() else fail BadPrice { item: item.name })
    :total => if visit.on_entering(:prices) is some(price) { tally += price }
  }

  :go_on
}

fn main() {
  plan = Plan<Job, Int, Int>.new([
    Check { name: :count, kinds: :all_kinds, start: 0 },
    Check { name: :find_tea, kinds: :all_kinds, start: 0 },
    Check { name: :prices, kinds: :all_kinds, start: 0 },
    Check { name: :total, kinds: :all_kinds, needs: [:ancestors(:prices)], start: 0 },
  ])

  basket = Item {
    name: "basket",
    parts: [
      Item { name: "tea", price: "3" },
      Item { name: "jam", price: "?" },
      Item { name: "bag" },
    ],
  }

  reports = plan.run_keeping_going(basket, _ => 0, (item, at) => item.parts.get(at), dispatch)
  for job, report in reports { Console.print("{job} = {report.state}, {report.outcome}") }
}
