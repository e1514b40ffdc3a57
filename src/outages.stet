// One node's outages. They may overlap, and the node is down until the last has ended.
import ./agenda { Tick }

pub type Outages {
  pub readonly begun_count: Size,
  ended_count: Size,
  back_at: Tick?,  // when the last of those that have begun ends, if it ever does
}

pub fn Outages.new() -> Outages { Outages { begun_count: 0, ended_count: 0, back_at: 0 } }

pub fn Outages.is_down(self) -> Bool { @ended_count < @begun_count }

// True if every outage so far is over in this tick, even if the restart hasn't had its turn yet.
pub fn Outages.is_due_back(self, now: Tick) -> Bool { @back_at == now }

// Without `down_for`, the outage never ends.
pub fn Outages.begin(edit self, now: Tick, down_for: Size?) {
  @begun_count += 1
  @back_at = match (@back_at, down_for) {
    (some(tick), some(ticks)) => max(tick, now + ticks)
    else => none
  }
}

pub fn Outages.end_one(edit self) { @ended_count += 1 }

test "a node is down until the last of its outages ends" {
  var outages = Outages()
  outages.begin(0, 20)
  outages.begin(5, 5)
  outages.end_one()
  expect outages.is_down() and not outages.is_due_back(10) and outages.is_due_back(20)
  outages.end_one()
  expect not outages.is_down()
}
