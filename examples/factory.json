{
  "sheet": {
    "criteria": { "limit": 85.0, "exchange_rate": 3.0 },
    "stations": [
      { "name": "Press", "level": 94.0 },
      { "name": "Grinder", "level": 90.5 },
      { "name": "Packing", "level": 78.0 },
      { "name": "Boiler" },
      { "name": "Canteen", "level": 65.0 }
    ],
    "jobs": [
      { "name": "Operator", "shift": 480, "minutes": [120, 30, 285, 0, 45] },
      { "name": "Finisher", "shift": 480, "minutes": [0, 135, 300, 0, 45] },
      { "name": "Packer", "shift": 480, "minutes": [0, 0, 435, 0, 45] },
      { "name": "Fitter", "shift": 600, "minutes": [15, 45, 360, 120, 60] },
      { "name": "Foreman", "shift": 480, "minutes": [20, 10, 330, 0, 120] }
    ]
  }
}
