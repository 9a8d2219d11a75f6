//! Random games in the small caller. Each file has a plain judge of its own, which shares no code
//! with what it checks.
mod dice;

mod clerk;
mod late_timers;
mod stopwatch;
