// What the scenes share that only makes sense in the sample room.
import json
import ../description { Description }
import ../samples { lighthouse_json }
import ./helpers { perform, send }

pub fn lighthouse_with(time_limit: Int?) -> Text {
  var plan = json.decode<Description>(lighthouse_json)
  plan.time_limit = time_limit
  json.encode(plan)
}

pub const course = ["turn compass east", "turn compass north", "turn compass to west"]

// Ann turns the compass to each direction. Returns all that she's told.
pub fn steer(directions: Str) -> Text {
  send("ann", directions.words().map(direction => "turn compass {direction}").join("\n"))
}

pub fn is_chest_open() -> Bool { send("host", "look chest").contains("chest (open)") }

// Ann solves every puzzle.
pub fn play_to_the_end() {
  expect send("ann", "knock on shutter x.xxx.x").ends_with(
    "* ann knocks 5 times on the shutter.\n* A gull cries outside.\n* The desk clicks open.\nok"
  )
  perform("ann", course)
  perform("ann", ["put shell on sill", "take hourglass", "put hourglass on mantel", "take lens"])
  expect send("ann", "put lens on lamp").ends_with("You've done it!\n* The exit clicks open.\nok")
}
