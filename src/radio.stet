// The radio's units of time.

pub const minute = 60_000
pub const hour = 60 * minute

// Milliseconds on the radio's clock, which runs only while the server does. It never goes faster
// than real time, so neither a restart nor a change of date can make an hour seem over early.
pub type Time = Int where 0 <= it <= 1 << 50
