// The reference meter, which has no error of its own.
import ./units { Energy, kilowatt_hour }

pub const counts_per_kwh = 1_000_000  // That's ten times as fine as the finest meter.
pub const energy_per_count = kilowatt_hour / counts_per_kwh

// What the reference reads once the source has delivered this much.
pub fn count_at(delivered: Energy) -> i128 { delivered / energy_per_count }
