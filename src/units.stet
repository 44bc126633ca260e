// The quantities that the rack works in. They're exact decimals, so a sum never drifts.

// A loss or a gain in dB, or a power in dBm.
pub type Db = Decimal(2)

pub type Loss = Db where 0 <= it <= 1000
pub type Step = Db where 0 < it <= 1000
pub type Power = Db where -200 <= it <= 200

// A name is one word of the protocol, and has no dot, since a dot comes before a port.
pub type Name = Text where is_name(it), "must be 1 to 40 letters, digits, '-' or '_'"

fn is_name(text: Str) -> Bool {
  1 <= text.size <= 40
    and text.bytes.all(byte => byte.is_letter() or byte.is_digit() or byte is '-' | '_')
}

expect is_name("phone-2") and not is_name("") and not is_name("a.b") and not is_name("a b")
