{
  "supply": { "grid_return_seconds": 10 },
  "engine": {
    "crank_timeout_seconds": 4,
    "rest_seconds": 2,
    "warm_seconds": 2,
    "prove_seconds": 2,
    "cool_seconds": 3
  },
  "fuel": { "litres_per_hour": 3, "generator_watts": 9000 },
  "equipment": {
    "minor": [{ "name": "lights", "watts": 300 }, { "name": "aircon", "watts": 1200 }],
    "major": [{ "name": "radios", "watts": 1200 }],
    "link": { "name": "backhaul", "watts": 300 }
  }
}
