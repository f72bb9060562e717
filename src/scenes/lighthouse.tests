// What the scenes share that only makes sense in the sample room.
import json
import ../description { Description }
import ../samples { lighthouse_json }
import ./helpers { send }

pub fn lighthouse_with(time_limit: Int?) -> Text {
  var plan = json.decode<Description>(lighthouse_json)
  plan.time_limit = time_limit
  json.encode(plan)
}

pub const course = ["turn compass east", "turn compass north", "turn compass to west"]

// Ann turns the compass to each direction. Returns all that she's told.
pub fn steer(directions: Str) -> Text {
  send("ann", directions.words().map(direction => "turn compass {direction}").join("\n"))
}

pub fn is_chest_open() -> Bool { send("host", "look chest").contains("chest (open)") }
