{
  "name": "Alder Cottage",
  "tolerance_percent": 5,
  "modes": [
    { "name": "Boost", "percent": 130, "targets": { "Kitchen": 90 } },
    { "name": "Night", "percent": 60, "targets": { "Main bedroom": 40, "Nursery": 25 } }
  ],
  "systems": [
    {
      "name": "Supply",
      "settle_seconds": 20,
      "fan": { "max_pressure": 300, "max_flow": 400, "min_speed": 20 },
      "ducts": [
        { "length": 3, "diameter": 125, "branches": [
          { "length": 5, "diameter": 90, "room": { "name": "Living room", "target": 55, "min_step": 4 } },
          { "length": 3, "diameter": 75, "room": { "name": "Study", "target": 20, "min_step": 4 } },
          { "length": 6, "diameter": 100, "branches": [
            { "length": 9, "diameter": 75, "room": { "name": "Main bedroom", "target": 40, "min_step": 4 } },
            { "length": 4, "diameter": 75, "room": { "name": "Nursery", "target": 25, "min_step": 4 } }
          ] }
        ] }
      ]
    },
    {
      "name": "Extract",
      "settle_seconds": 15,
      "fan": { "max_pressure": 300, "max_flow": 400, "min_speed": 20 },
      "ducts": [
        { "length": 7, "diameter": 90, "room": { "name": "Kitchen", "target": 65, "min_step": 8 } },
        { "length": 4, "diameter": 100, "branches": [
          { "length": 5, "diameter": 75, "room": { "name": "Bathroom", "target": 50, "min_step": 8 } },
          { "length": 2, "diameter": 75, "room": { "name": "Utility", "target": 25, "min_step": 4 } }
        ] }
      ]
    }
  ]
}
