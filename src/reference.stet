// The reference meter, which has no error of its own.
import ./units { Energy }

// That makes a million counts for each kWh, which is ten times the finest meter.
pub const energy_per_count = 3_600_000_000

// What the reference reads once the source has delivered this much.
pub fn count_at(delivered: Energy) -> i128 { delivered / energy_per_count }
