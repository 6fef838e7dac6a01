// Time as a number of microseconds, which is how all the steps count it.

// A length of time, or the time since 1970. Sums of many clocks' errors can outgrow an Int.
pub type Micros = i128

pub const second = 1_000_000
pub const seconds_in_day = 86_400
pub const day = seconds_in_day * second

// The tighter of two lower limits.
pub fn later(a: Micros?, b: Micros?) -> Micros? { max(a else return b, b else return a) }

// The tighter of two upper limits.
pub fn sooner(a: Micros?, b: Micros?) -> Micros? { min(a else return b, b else return a) }
