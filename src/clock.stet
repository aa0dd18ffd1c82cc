// The one clock that the wall boxes, the decoder and the carriage share.

// A moment, counted from the midnight that begins day 1, or a length of time. A tick is 20 ms.
pub type Ticks = Int

pub const ticks_per_second = 50
