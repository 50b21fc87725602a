// What the minder may assume of a call to a valve or to the boiler.

// A device carries out an order within this long of getting it, or not at all. So an order that got
// no answer may still take effect, even after a later one.
pub const order_lifetime = 30s

// What a device says of itself is only good for the round in which it was asked.
pub const confirmation_lifetime = 20s

pub data Call { began: MonotonicTime, ended: MonotonicTime }
