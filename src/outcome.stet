// How a run or a test ended. One that finished has its result or its report.

pub type Outcome<T> = finished(T) | aborted
