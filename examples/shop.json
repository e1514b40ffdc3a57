{
  "services": [
    {"name": "shop-eu", "region": "eu", "sends": [{"to": "payment"}, {"to": "warehouse", "count": {"min": 1, "max": 3}}, {"to": "mail"}]},
    {"name": "shop-us", "region": "us", "sends": [{"to": "payment"}, {"to": "warehouse", "count": {"min": 1, "max": 3}}, {"to": "mail"}]},
    {"name": "payment", "region": "us", "work_ticks": 5, "sends": [{"to": "fraud", "count": {"min": 0, "max": 1}}]},
    {"name": "fraud", "region": "us", "work_ticks": 20, "sends": [{"to": "payment", "max_hops": 6}]},
    {"name": "warehouse", "region": "asia", "work_ticks": 10, "sends": [{"to": "packer"}]},
    {"name": "packer", "region": "asia", "batch_size": 4, "batch_wait": 150, "sends": [{"to": "courier"}, {"to": "mail"}]},
    {"name": "courier", "region": "asia", "work_ticks": 40},
    {"name": "mail", "region": "eu"}
  ],
  "orders": [
    {"name": "boots", "origin": "shop-eu"},
    {"name": "kettle", "origin": "shop-us", "at": 10},
    {"name": "lamp", "origin": "shop-eu", "at": 900},
    {"name": "atlas", "origin": "shop-us", "at": 920}
  ],
  "crashes": [
    {"service": "packer", "at": 100, "down_for": 80},
    {"service": "courier", "at": 950}
  ],
  "network": {"loss_percent": 10, "repeat_percent": 20, "crash_percent": 2}
}
