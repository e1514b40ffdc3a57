// What the command prints at the end of a run.
import ./shares { NodeId }
import ./simulation { Simulation }
import ./whereabouts { Place, whereabouts }

// Lists the orders as the scenario does, and below an unfinished one, where its credit is.
pub fn report(run: Simulation) -> Text {
  found = whereabouts(run.network)
  var text = ""
  for index, order in run.scenario.plan.orders {
    text.add(match run.status(index) {
      :not_placed => "{order.name}: not placed\n"
      :complete(at) => "{order.name}: complete at tick {at}\n"
      :outstanding(rest) => "{order.name}: {rest} outstanding\n"
    })

    if run.order_ids[index] is some(id) and found.get(id) is some(places) {
      for place, amount in places { text.add("  {amount} {describe(run, place, id.origin)}\n") }
    }
  }

  text
}

fn describe(run: Simulation, place: Place, origin: NodeId) -> Text {
  match place {
    :held_by(node) => "held by {name(run, node)}"
    :going_to(from, to) => "going from {name(run, from)} to {name(run, to)}"
    :returning_from(node) => "returning from {name(run, node)} to {name(run, origin)}"
  }
}

fn name(run: Simulation, node: NodeId) -> Text {
  "{run.scenario.name_of(node)}{if run.is_down(node) { " (down)" } else { "" }}"
}
