// The site that most tests use. It keeps every default, and burns a litre an hour with everything
// switched on.
import json
import ./config { Config }

pub const config_json = """
  \{"fuel": \{"litres_per_hour": 3, "generator_watts": 9000},
   "equipment": \{
     "minor": [\{"name": "lights", "watts": 300}, \{"name": "aircon", "watts": 1200}],
     "major": [\{"name": "radios", "watts": 1200}],
     "link": \{"name": "backhaul", "watts": 300}}}
  """

pub fn site(levels: Levels = [none; 4]) -> Config {
  json.try_decode<Config>(json_with_levels(levels)) else panic("the sample is valid")
}

// An `off_percent`, or none, for the lights, the aircon, the radios and the backhaul.
pub type Levels = [Int?; 4]

pub const staggered: Levels = [38, 33, none, none]

pub fn json_with_levels(levels: Levels, base: Str = config_json) -> Text {
  var text = copy base
  names: [Str] = ["lights", "aircon", "radios", "backhaul"]
  for index, name in names {
    level = levels[index] else continue
    text = text.replace("\"{name}\"", "\"{name}\", \"off_percent\": {level}")
  }

  text
}

// Adds one of the sections that the sample leaves out.
pub fn json_with_section(name: Str, settings: Str) -> Text {
  "\{\"{name}\": {settings}, {config_json[1..]}"
}
