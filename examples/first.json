{
  "services": [
    {"name": "shop", "sends": [{"to": "payment"}, {"to": "warehouse"}]},
    {"name": "payment", "work_ticks": 3},
    {"name": "warehouse", "work_ticks": 20}
  ],
  "orders": [{"name": "boots", "origin": "shop"}],
  "network": {"local_delay": {"min": 2, "max": 2}}
}
