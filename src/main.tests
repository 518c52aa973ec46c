// These tests run the real main on a simulated machine.
import server/scenarios { CommandResult, read_file, run_command }

fn with_tool(scene: fn()) { scenarios.run(main, autostart: false, scene) }

fn refusal(message: Str) -> CommandResult {
  CommandResult { exit_code: 2, stderr: "sporeprint: {message}\n" }
}

fn saved(name: Str) -> Text { read_file(name) else panic("the file wasn't saved") }

test "the diagram shows the cap and its stem on the sheet" with scenarios {
  with_tool(() => {
    expect run_command(
      "--size 100 --roughness 0 --stem 10,20 --stem-width 8 --pixels 100"
    ).exit_code == 0
    svg = saved("underside.svg")
    expect svg.contains(`width="100" height="100" viewBox="-75.000 -45.000 130.000 130.000"`)
    expect svg.contains(`<path id="cap" d="M-10.000,-30.000 `)
    expect svg.contains(`<circle id="stem" r="4.000"`)
  })
}

test "a description that makes no sense is refused, and nothing is saved" with scenarios {
  with_tool(() => {
    expect run_command("--stem 50,0") == refusal("--stem is outside the cap")
    expect run_command("--stem-width 100")
      == refusal("nothing has room to grow: try a smaller --stem-width or --spacing")
    for arguments in ["--size 0", "--size nan", "--outline square", "--stem 3", "--roughness 101"] {
      expect run_command(arguments).exit_code == 2
    }

    expect read_file("underside.svg") is none
  })
}

test "a picture that can't be saved is reported" with scenarios {
  with_tool(() => {
    expect run_command("--pixels 50 --diagram missing/a.svg") == CommandResult {
      exit_code: 1,
      stderr: "sporeprint: \"missing/a.svg\": no such file or folder\n",
    }
  })
}
