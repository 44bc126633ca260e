// What's in the rack. None of it changes while the server runs.
import ./units { Name, Power }

// `id` is the radio's position in the rack file.
pub data Radio { id: Int, name: Name, transmit: Power, max_input: Power }

pub data Layout { radios: List<Radio> }
