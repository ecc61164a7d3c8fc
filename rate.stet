// The exact shares that a policy, a save, the curve and the trials all count in.

// A share of calls, from 0 to 1. It's exact, so that 99 calls in 100 meet a target of 0.99.
pub type Rate = Decimal(6) where 0 <= it <= 1

// The number of a Rate's units that make 1.
pub const million = 1_000_000
