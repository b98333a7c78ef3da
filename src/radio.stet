// The radio's speeds, and how long a frame is on the air at each. It's LoRa, with a bandwidth of
// 125 kHz, a coding rate of 4/5, a preamble of 8 symbols, an explicit header and a CRC.

pub const minute = 60_000
pub const hour = 60 * minute
pub const max_frame_size = 255

// Milliseconds on the radio's clock, which runs only while the server does. It never goes faster
// than real time, so neither a restart nor a change of date can make an hour seem over early.
pub type Time = Int where 0 <= it <= 1 << 50

// The milliseconds that one frame takes. The largest takes just over 9 seconds at the slowest
// speed.
pub type Airtime = Int where 1 <= it <= 10_000

pub type FrameSize = Int where 0 <= it <= max_frame_size

// From the fastest to the sturdiest. Each step takes nearly twice as long, and carries further.
pub table Speed | spreading: Int | symbol_micros: Int | bits_per_symbol: Int {
  sf7           | 7              | 1_024              | 7
  sf8           | 8              | 2_048              | 8
  sf9           | 9              | 4_096              | 9
  sf10          | 10             | 8_192              | 10
  sf11          | 11             | 16_384             | 9   // The two slowest give up two bits of
  sf12          | 12             | 32_768             | 10  // each symbol, to allow for drift.
}

// Includes the preamble, the radio's own header and the CRC, and is rounded up. The formula is the
// one in the data sheet of Semtech's SX1276.
pub fn airtime(speed: Speed, size: FrameSize) -> Airtime {
  claim never panics

  bits = max(8 * size - 4 * speed.spreading + 44, 0)
  symbols = 8 + 5 * bits.ceil_div(4 * speed.bits_per_symbol)
  quarter_symbols = 49 + 4 * symbols  // The preamble lasts for 12.25 symbols.
  (quarter_symbols * speed.symbol_micros).ceil_div(4_000)
}

// The figures that are published for LoRa, rounded up.
expect airtime(:sf7, 13) == 47 and airtime(:sf7, 255) == 400
expect airtime(:sf8, 23) == 114 and airtime(:sf9, 23) == 206 and airtime(:sf10, 23) == 371
expect airtime(:sf11, 23) == 824
expect airtime(:sf12, 13) == 1156 and airtime(:sf12, 64) == 2794 and airtime(:sf12, 255) == 9020
