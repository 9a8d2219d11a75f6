//! Worked cases for the small caller, with a file for each subject. A new one goes with the rule
//! that it shows, and starts from one of the tables in helpers.rs.
mod helpers;

mod backlog;
mod errors;
mod late_messages;
mod outages;
mod saves;
mod secrets;
mod take_backs;
mod timers;
mod turns;
