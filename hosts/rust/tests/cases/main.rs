//! Worked cases for the small caller.
mod helpers;

mod latecomers;
mod orders;
mod take_backs;
