// What the command prints at the end of a run.
import ./shares { NodeId, OrderId }
import ./simulation { Simulation }
import ./whereabouts { Place, whereabouts }

// Lists the orders as the scenario does. Below each is where its outstanding credit is, and then
// where any of its work was declined or dropped.
pub fn report(run: Simulation) -> Text {
  found = whereabouts(run.network)
  var text = ""
  for index, order in run.scenario.plan.orders {
    text.add(match run.status(index) {
      :not_placed => "{order.name}: not placed\n"
      :complete(at) => "{order.name}: complete at tick {at}\n"
      :cancelled(at) => "{order.name}: cancelled at tick {at}\n"
      :cancelling(rest) => "{order.name}: cancelling, {rest} outstanding\n"
      :outstanding(rest) => "{order.name}: {rest} outstanding\n"
    })

    id = run.order_ids[index] else continue
    if found.get(id) is some(places) {
      for place, amount in places { text.add("  {amount} {describe(run, place, id.origin)}\n") }
    }

    text.add(shortfall_lines(run, id))
  }

  text
}

fn shortfall_lines(run: Simulation, order: OrderId) -> Text {
  totals = run.network.nodes[order.origin].shortfalls.get(order) else return ""
  totals.keys()
    .sorted_by(shortfall => (shortfall.node, shortfall.fate != :declined))
    .map(
      shortfall => "  {totals[shortfall]} {shortfall.fate.name} by {run.scenario.name_of(shortfall.node)}\n"
    )
    .join("")
}

fn describe(run: Simulation, place: Place, origin: NodeId) -> Text {
  match place {
    :held_by(node) => "held by {name(run, node)}"
    :going_to(from, to) => "going from {name(run, from)} to {name(run, to)}"
    :returning_from(node) => "returning from {name(run, node)} to {name(run, origin)}"
  }
}

fn name(run: Simulation, node: NodeId) -> Text {
  "{run.scenario.name_of(node)}{if run.is_down(node) { " (down)" } else { "" }}"
}
