{
  "name": "Hochjoch Tunnel, north drive",
  "profile": { "shape": "arch", "width": 11, "height": 8.5 },
  "route": {
    "start": { "chainage": 1000, "east": 2701200, "north": 1168400, "elevation": 1180, "azimuth": 170 },
    "legs": [
      { "kind": "straight", "length": 140, "grade": 1.2 },
      { "kind": "spiral", "length": 60, "grade": 1.2, "turn": "right", "end_radius": 300 },
      { "kind": "arc", "length": 180, "grade": 2.5, "turn": "right", "radius": 300 },
      { "kind": "spiral", "length": 60, "grade": 2.5, "turn": "right", "start_radius": 300 },
      { "kind": "straight", "length": 60, "grade": 2.5 }
    ]
  },
  "support_classes": [
    { "name": "SK1", "demand": 1, "measures": "Spot bolts, 5 cm shotcrete" },
    { "name": "SK2", "demand": 2, "measures": "Pattern bolts, mesh, 10 cm shotcrete" },
    { "name": "SK3", "demand": 3, "measures": "Lattice girders at 1.5 m, 20 cm shotcrete" },
    { "name": "SK4", "demand": 4, "measures": "Spiles, girders at 1 m, closed invert" },
    { "name": "SK5", "demand": 5, "measures": "Pipe umbrella, face bolts, yielding steel arches" }
  ],
  "rocks": [
    { "name": "Limestone", "support_class": "SK2", "hatching": "bricks" },
    { "name": "Marl", "support_class": "SK3", "hatching": "dashes" },
    { "name": "Dolomite", "support_class": "SK2", "hatching": "slanted_bricks" },
    { "name": "Rauhwacke", "support_class": "SK4", "hatching": "dots" },
    { "name": "Gneiss", "support_class": "SK1", "hatching": "waves" },
    { "name": "Kakirite", "support_class": "SK5", "hatching": "triangles" }
  ],
  "layers": [
    {
      "rock": "Limestone",
      "base": { "chainage": 1060, "dip": 35, "dip_direction": 320, "uncertainty": 3 }
    },
    {
      "rock": "Marl",
      "base": { "chainage": 1140, "dip": 33, "dip_direction": 325, "uncertainty": 4 }
    },
    {
      "rock": "Dolomite",
      "base": { "chainage": 1385, "dip": 48, "dip_direction": 350, "uncertainty": 5 }
    },
    {
      "rock": "Rauhwacke",
      "base": {
        "point": { "east": 2701148, "north": 1168039, "elevation": 1130 },
        "dip": 50, "dip_direction": 350, "uncertainty": 2, "angle_uncertainty": 3
      }
    },
    { "rock": "Gneiss" }
  ],
  "faults": [
    {
      "name": "Joch fault",
      "plane": { "chainage": 1205, "dip": 68, "dip_direction": 215, "uncertainty": 6 },
      "slip": { "distance": 85, "rake": -90, "uncertainty": 4 },
      "zone": { "rock": "Kakirite", "width": 4, "uncertainty": 2 }
    }
  ]
}
