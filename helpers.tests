// What the tests share.

import ./hours { Period, Schedule }

pub const ann = 0
pub const bob = 1
pub const cy = 2
pub const di = 3

pub fn hour(n: Int) -> Moment { Moment.epoch() + n * 1h }

pub fn between(from: Int, until: Int) -> Period { Period { from: hour(from), until: hour(until) } }

pub fn always_free() -> Schedule { Schedule { free: [between(0, 1000)] } }
