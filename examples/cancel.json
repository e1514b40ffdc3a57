{
  "services": [
    {"name": "shop", "sends": [{"to": "payment"}, {"to": "warehouse"}]},
    {"name": "payment", "work_ticks": 3, "declines": ["boots", "lamp"]},
    {"name": "warehouse", "batch_size": 2, "batch_wait": 50}
  ],
  "orders": [{"name": "boots", "origin": "shop"}, {"name": "lamp", "origin": "shop", "at": 40}],
  "crashes": [{"service": "warehouse", "at": 30}],
  "network": {"local_delay": {"min": 2, "max": 2}}
}
