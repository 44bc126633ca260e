// The lines that the rack sends.
import ./layout { Layout }

pub fn radios(hardware: Layout) -> Text {
  hardware.radios
    .map(radio => "RADIO {radio.name} transmit {radio.transmit} max_input {radio.max_input}\n")
    .join("")
}
