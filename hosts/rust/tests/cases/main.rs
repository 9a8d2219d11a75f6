//! Worked cases for the small caller.
mod helpers;

mod backlog;
mod errors;
mod latecomers;
mod mishaps;
mod orders;
mod outages;
mod saves;
mod secrets;
mod take_backs;
mod three_players;
