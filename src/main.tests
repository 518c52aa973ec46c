// The tests that run the real main are in end_to_end/, with a file for each topic.
import server/scenarios { run_command }

// Runs a scene on a simulated machine that has the tool.
pub fn with_tool(scene: fn()) { scenarios.run(main, autostart: false, scene) }

test "the help gives each default" with scenarios {
  with_tool(() => {
    help = run_command("--help").stdout
    expect help.lines()[1].starts_with("Grows the underside of an imaginary mushroom cap")
    for (option, usual) in [
      ("outline", "round"),
      ("size", "80"),
      ("roughness", "30"),
      ("spacing", "1.2"),
      ("forking", "15"),
      ("hours", "10"),
      ("draft", "0"),
      ("draft-toward", "60"),
      ("seed", "1"),
      ("pixels", "1600"),
    ] {
      expect help.lines()
        .any(line => line.starts_with("  --{option} ") and line.ends_with("({usual} by default)"))
    }
  })
}
