//! Worked cases for the small caller.
mod helpers;

mod latecomers;
mod mishaps;
mod orders;
mod take_backs;
mod three_players;
