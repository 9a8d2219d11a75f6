use std::process::Command;

#[test]
fn the_demo_prints_its_transcript() {
    let output = Command::new(env!("CARGO_BIN_EXE_station")).output().unwrap();
    assert!(output.status.success());
    assert_eq!(String::from_utf8(output.stdout).unwrap(), include_str!("demo.txt"));
}
