// The tests that run the real main are in end_to_end/, with a file for each topic.
import server/scenarios { run_command }

// Runs a scene on a simulated machine that has the tool.
pub fn with_tool(scene: fn()) { scenarios.run(main, autostart: false, scene) }

test "the help gives each default" with scenarios {
  with_tool(() => {
    help = run_command("--help").stdout
    expect help.lines()[1].starts_with("Grows the underside of an imaginary mushroom cap")
    for (option, usual) in [
      ("outline", "round"),
      ("size", "80"),
      ("roughness", "30"),
      ("spacing", "1.2"),
      ("forking", "15"),
      ("hours", "10"),
      ("draft", "0"),
      ("draft-toward", "60"),
      ("seed", "1"),
      ("pixels", "1600"),
    ] {
      expect help.lines()
        .any(line => line.starts_with("  --{option} ") and line.ends_with("({usual} by default)"))
    }
  })
}

// Other runs replace both pictures between two looks, and the new diagram gets the old print's
// inode.
test "two files aren't taken for one when a disk reuses an inode"
    with Fs, Disk, FileInfo, FileControl = system.FakeDisk.new() {
  io.save("print.ppm", "a print")
  io.save("underside.svg", "a diagram")
  reused = file_details.metadata("print.ppm", follow: true) else panic("it was just saved")
  for _ in 0..3 { FileInfo.stat.answer_next(:ok(reused)) }
  expect not is_one_file("print.ppm", "underside.svg")
}
