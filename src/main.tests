// These tests run the real main on a simulated machine.
import server/scenarios { CommandResult, run_command }

fn with_maps(plan: Str, scan: Str, scene: fn()) {
  scenarios.run(main, autostart: false, files: [("plan", plan), ("scan", scan)], scene)
}

fn refusal(message: Str) -> CommandResult {
  CommandResult { exit_code: 2, stderr: "mapcheck: {message}\n" }
}

test "reads both maps" with scenarios {
  with_maps("A.#\n", "..\n#?\n", () => {
    expect run_command("plan scan") == CommandResult { stdout: "plan 3x1, scan 2x2\n" }
  })
}

test "names the file and the line of a mistake" with scenarios {
  with_maps("A.#\n", "", () => {
    expect run_command("plan lost") == refusal("lost: no such file or folder")
    expect run_command("plan scan") == refusal("scan: there's no grid in it")
    expect run_command("plan plan")
      == refusal("plan:1: column 1 has 'A', but a square must be '.', '#' or '?'")
  })
}
