// What gateways report. Each value's range is part of its type, so it's checked once, where it's
// read from a request or from the disk.

// The railway's name for one confirmation, such as a PNR.
pub type ConfirmationId = Text where is_word(it)

// The name of a carrier, a gateway or an operator. It's in lower case, so it has one spelling.
pub type Name = Text where is_name(it)

// The years 2000 to 2999. Anything else is a clock that was never set.
pub type Time = Moment where 946_684_800 <= it.seconds() < 32_503_680_000

fn is_word(text: Str) -> Bool { 1 <= text.size <= 64 and text.bytes.all(c => c is '!'..='~') }

fn is_name(text: Str) -> Bool {
  1 <= text.size <= 32 and text.bytes.all(c => c is 'a'..='z' | '0'..='9' | '-' | '_')
}
