// What the tests share.

import ./hours { Period }

pub fn hour(n: Int) -> Moment { Moment.epoch() + n * 1h }

pub fn between(from: Int, until: Int) -> Period { Period { from: hour(from), until: hour(until) } }
