{
  "rooms": [
    { "name": "Hall", "use": "assembly", "area": 180 },
    { "name": "Class 1", "use": "classroom", "area": 90 },
    { "name": "Class 2", "use": "classroom", "area": 75 },
    { "name": "Office", "use": "office", "area": 32 }
  ],
  "corridors": ["Corridor", "Lobby"],
  "doors": [
    { "name": "Hall door", "from": "Hall", "to": "Lobby", "width": 1500 },
    { "name": "Stage exit", "from": "Hall", "to": "outside", "width": 900 },
    { "name": "Class 1 door", "from": "Class 1", "to": "Corridor", "width": 850 },
    { "name": "Class 2 door", "from": "Class 2", "to": "Corridor", "width": 850 },
    { "name": "Office door", "from": "Office", "to": "Lobby", "width": 800 },
    { "name": "Corridor door", "from": "Corridor", "to": "Lobby", "width": 900 },
    { "name": "Main exit", "from": "Lobby", "to": "outside", "width": 1100 }
  ]
}
