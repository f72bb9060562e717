// The rooms that several files of tests use.
import json
import ./description { Description }
import ./room { Room }

pub const lighthouse_json: Str = embed "../rooms/lighthouse.json"

pub fn read_room(text: Str) -> Room { json.decode_strict<Description>(text).to_room() }

pub fn lighthouse() -> Room { read_room(lighthouse_json) }

// Two rhythms share a door, so one knock can be judged by both.
pub const ballroom = `{"title": "Ballroom", "intro": "",`
  + `"things": [{"name": "door", "kind": "sensor", "text": ""}], "puzzles": [`
  + `{"name": "waltz", "rhythm": {"sensor": "door", "pattern": "x.xx"}, "opens": ["exit"],`
  + ` "hints": ["One."], "hint_every": 1},`
  + `{"name": "march", "rhythm": {"sensor": "door", "pattern": "xx.x"},`
  + ` "hints": ["Two."], "hint_every": 1}]}`
