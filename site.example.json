{
  "kinds": ["welding", "pipe-opening", "radiography", "lifting", "maintenance"],
  "equipment": ["FP-A", "FP-B", "FP-C", "GD-1", "GD-2"],
  "decks": [
    {
      "name": "main",
      "elevation": 30,
      "area": { "west": 0, "east": 100, "south": 0, "north": 60 },
      "gratings": [{ "west": 18, "east": 24, "south": 18, "north": 24 }],
      "walls": [{ "from": { "x": 60, "y": 0 }, "to": { "x": 60, "y": 50 } }]
    },
    {
      "name": "mezzanine",
      "elevation": 26,
      "area": { "west": 50, "east": 100, "south": 0, "north": 60 },
      "gratings": []
    },
    {
      "name": "cellar",
      "elevation": 22,
      "area": { "west": 0, "east": 100, "south": 0, "north": 60 },
      "gratings": []
    }
  ],
  "clash_rules": [
    {
      "name": "sparks",
      "between": ["welding", "pipe-opening"],
      "distance": 15,
      "stopped_by": ["walls", "floors"]
    },
    {
      "name": "radiation",
      "between": ["radiography", "maintenance"],
      "distance": 20,
      "height": 4
    },
    {
      "name": "dropped-objects",
      "between": ["lifting", "maintenance"],
      "distance": 10,
      "stopped_by": ["floors"]
    }
  ],
  "equipment_rules": [
    { "name": "fire-pumps", "units": ["FP-A", "FP-B", "FP-C"], "min_available": 2 },
    { "name": "gas-detection", "units": ["GD-1", "GD-2"], "min_available": 1, "during": ["welding"] }
  ]
}
