//! Worked cases for the small caller.
mod helpers;

mod backlog;
mod latecomers;
mod mishaps;
mod orders;
mod outages;
mod take_backs;
mod three_players;
