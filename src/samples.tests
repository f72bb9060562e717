// The sample room, for tests.
import json
import ./description { Description }
import ./room { Room }

pub const lighthouse_json: Str = embed "../rooms/lighthouse.json"

pub fn read_room(text: Str) -> Room { json.decode_strict<Description>(text).to_room() }

pub fn lighthouse() -> Room { read_room(lighthouse_json) }
