// The quantities that the simulation counts in. All time is in whole microseconds.

// About 11 days. It keeps every sum over cores within an Int.
pub const max_micros = 1_000_000_000_000

// The most cores that Linux can be built for.
pub const max_cores = 8192

// A length of time, or a moment counted from the start of the run.
pub type Micros = Int where 0 <= it <= max_micros
pub type Span = Int where 1 <= it <= max_micros
pub type CoreCount = Int where 1 <= it <= max_cores

// A group may use `quota` of processor time in each `period`, added up over all cores.
pub data Limit { quota: Span, period: Span }
