import ./models/worlds { World }
import ./scenario { Scenario }
import ./simulation { Simulation }

test "at every step, the credit that can be found adds up to what's outstanding" (
  world: World,
  seed: Int,
) {
  var simulation = Simulation(Scenario(world.plan()), seed)
  while simulation.step(none) is not none {
    found = whereabouts(simulation.network)
    for order, _ in simulation.order_names {
      var total = Credit.zero()
      if found.get(order) is some(places) {
        for _, amount in places { total = total.plus(amount) }
      }

      expect total == simulation.network.outstanding(order)
    }
  }
}
