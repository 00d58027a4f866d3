{
  "purge_seconds": 10,
  "machines": [
    {
      "name": "doser-1", "kind": "doser", "pipes": ["north"],
      "settings": [{ "name": "rate", "min": 0, "max": 500, "tolerance": 10 }]
    },
    {
      "name": "blower-1", "kind": "blower", "pipes": ["north"],
      "settings": [{ "name": "speed", "min": 0, "max": 100, "tolerance": 2, "floor": 40 }]
    },
    {
      "name": "doser-2", "kind": "doser", "pipes": ["south"],
      "settings": [{ "name": "rate", "min": 0, "max": 500, "tolerance": 10 }]
    },
    {
      "name": "blower-2", "kind": "blower", "pipes": ["south"],
      "settings": [{ "name": "speed", "min": 0, "max": 100, "tolerance": 2, "floor": 40 }]
    },
    {
      "name": "selector", "kind": "selector", "pipes": ["north", "south"],
      "settings": [{ "name": "pen", "min": 1, "max": 8, "tolerance": 0 }]
    },
    {
      "name": "blower-3", "kind": "blower", "pipes": ["nursery"],
      "settings": [{ "name": "speed", "min": 0, "max": 100, "tolerance": 2, "floor": 40 }]
    }
  ]
}
