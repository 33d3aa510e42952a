// What gateways report. Each value's range is part of its type, so it's checked once, where it's
// read from a request or from the disk.

// The railway's name for one confirmation, such as a PNR.
pub type ConfirmationId = Text where is_word(it)

// The years 2000 to 2999. Anything else is a clock that was never set.
pub type Time = Moment where 946_684_800 <= it.seconds() < 32_503_680_000

fn is_word(text: Str) -> Bool { 1 <= text.size <= 64 and text.bytes.all(c => c is '!'..='~') }
