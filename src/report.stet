// What the command prints at the end of a run.
import ./simulation { Simulation }

// Lists the orders as the scenario does.
pub fn report(simulation: Simulation) -> Text {
  var text = ""
  for index, order in simulation.scenario.plan.orders {
    text.add(match simulation.status(index) {
      :not_placed => "{order.name}: not placed\n"
      :complete(at) => "{order.name}: complete at tick {at}\n"
      :outstanding(rest) => "{order.name}: {rest} outstanding\n"
    })
  }

  text
}
