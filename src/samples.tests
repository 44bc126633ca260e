// Racks for the tests.
import json
import ./layout { Layout }
import ./rack_file { RackFile }

pub const house_json: Str = embed "../racks/house.json"

pub fn house_file() -> RackFile {
  json.try_decode<RackFile>(house_json) else panic("the sample is a rack file")
}

pub fn house() -> Layout { rack(house_json) }

pub fn rack(text: Str) -> Layout {
  file = json.try_decode<RackFile>(text) else panic("the sample is a rack file")
  file.to_layout() catch _ { panic("the sample is a good rack") }
}
