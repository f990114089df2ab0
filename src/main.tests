// These tests run the real main on a simulated machine.
import server/scenarios { CommandResult, run_command, start_command }
import ./samples { heading, panel }

fn pocket() -> Text {
  heading("S M", ["a"]) + panel("a", "S", 200.0, 90.0) + panel("a", "M", 210.5, 100.0)
}

fn with_tool(scene: fn()) {
  scenarios.run(main, autostart: false, files: [("pocket", pocket().bytes)], scene)
}

test "every edge is measured in every size" with scenarios {
  stdout = """
    edge          S       M
    a:ne-nw  200.00  210.50
    a:ne-se   90.00  100.00
    a:nw-sw   90.00  100.00
    a:se-sw  200.00  210.50

    """
  with_tool(() => {
    expect run_command("pocket") == CommandResult { stdout }
    expect run_command("-", input: pocket()) == CommandResult { stdout }
  })
}

test "a file that can't be checked ends with 2" with scenarios {
  with_tool(() => {
    expect run_command("x")
      == CommandResult { exit_code: 2, stderr: "seams: \"x\": no such file or folder\n" }
    expect run_command("-", input: [0xff])
      == CommandResult { exit_code: 2, stderr: "seams: -: it isn't UTF-8 text\n" }
    expect run_command("-", input: "sizes")
      == CommandResult { exit_code: 2, stderr: "seams: -: line 1: expected a size after `sizes`\n" }
    expect run_command("").exit_code == 2
  })
}

test "a reader that goes away ends the tool with 141" with scenarios {
  with_tool(() => {
    process = start_command("pocket")
    process.close_output()
    expect process.wait_for_exit(1m) == 141
  })
}
