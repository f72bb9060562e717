{
  "title": "The Lighthouse Keeper's Study",
  "intro": "The keeper is gone, the lamp is dark, and a ship is due at midnight.",
  "time_limit": 3600,
  "things": [
    {"name": "logbook", "kind": "scenery",
     "text": "The last entry: 'The gull raps at my shutter as ever. Rap, a rest, rap rap rap, a rest, rap.'"},
    {"name": "shutter", "kind": "sensor", "text": "A storm shutter, pecked pale in one spot."},
    {"name": "compass", "kind": "dial", "positions": ["north", "east", "south", "west"],
     "text": "A ship's compass, with a bezel that turns."},
    {"name": "sill", "kind": "pedestal", "text": "A sill that faces the sea. It's carved: 'I give back what the tide took.'"},
    {"name": "mantel", "kind": "pedestal", "text": "A stone mantel. It's carved: 'I keep the hours.'"},
    {"name": "shell", "kind": "object", "at": "mantel", "text": "A conch. You can hear the tide in it."},
    {"name": "desk", "kind": "compartment", "text": "A roll-top desk with no keyhole."},
    {"name": "chart", "kind": "object", "at": "desk",
     "text": "A course in pencil: toward the sunrise, then the pole star, then the sunset."},
    {"name": "chest", "kind": "compartment", "text": "A sea chest, with a compass rose on its lid."},
    {"name": "hourglass", "kind": "object", "at": "chest", "text": "Its sand ran out long ago."},
    {"name": "casket", "kind": "compartment", "at": "chest",
     "text": "A brass casket. It's engraved: 'Time and tide, each in its place.'"},
    {"name": "lens", "kind": "object", "at": "casket", "text": "A ribbed lens, as wide as a plate."},
    {"name": "lamp", "kind": "pedestal", "text": "The great lamp. Its bracket is made for something round."}
  ],
  "puzzles": [
    {"name": "gull", "rhythm": {"sensor": "shutter", "pattern": "x.xxx.x"},
     "clues": ["logbook"], "opens": ["desk"], "says": "A gull cries outside.",
     "hints": ["Read the logbook.", "Knock it on the shutter."]},
    {"name": "course", "sequence": [["compass", "east"], ["compass", "north"], ["compass", "west"]],
     "after": ["gull"], "clues": ["chart"], "opens": ["chest"], "says": "A ship's bell rings twice.",
     "hints": ["The chart names three directions.", "Turn the compass to each in order."]},
    {"name": "time-and-tide", "placement": {"sill": "shell", "mantel": "hourglass"},
     "opens": ["casket"], "says": "Waves crash, and a clock strikes.",
     "hints": ["Read the carvings on the sill and the mantel.",
               "The shell came with the tide, and the hourglass keeps the hours."]},
    {"name": "light", "placement": {"lamp": "lens"},
     "opens": ["exit"], "says": "The lamp blazes, and a horn answers from the sea. You've done it!",
     "hints": ["The lamp needs its lens."]}
  ]
}
