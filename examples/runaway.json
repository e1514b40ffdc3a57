{
  "services": [{"name": "fan", "sends": [{"to": "fan", "count": {"min": 2, "max": 2}, "max_hops": 50}]}],
  "orders": [{"name": "big", "origin": "fan"}],
  "network": {"local_delay": {"min": 1, "max": 1}}
}
