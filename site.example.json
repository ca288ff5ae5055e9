{
  "kinds": ["welding", "pipe-opening", "radiography", "lifting", "maintenance"],
  "decks": [
    {
      "name": "main",
      "elevation": 30,
      "area": { "west": 0, "east": 100, "south": 0, "north": 60 }
    },
    {
      "name": "cellar",
      "elevation": 22,
      "area": { "west": 0, "east": 100, "south": 0, "north": 60 }
    }
  ],
  "clash_rules": [
    {
      "name": "sparks",
      "between": ["welding", "pipe-opening"],
      "distance": 15
    }
  ]
}
