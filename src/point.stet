// One point of a test plan.
import ./load { Load }
import ./nameplate { Factor }

pub data Point { load: Load, factor: Factor = 1 }
