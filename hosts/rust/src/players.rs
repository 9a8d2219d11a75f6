//! The demo's players.
pub const ANN: usize = 0;
pub const BOB: usize = 1;
pub const CY: usize = 2;

pub fn name_of(seat: usize) -> String {
    match seat {
        ANN => "Ann".into(),
        BOB => "Bob".into(),
        CY => "Cy".into(),
        _ => format!("Seat {seat}"),
    }
}
