// These tests run the real main on a simulated machine.
import server/scenarios { CommandResult, run_command, start_command }
import ./samples { heading, panel }

fn pocket() -> Text {
  heading("S M", ["a"])
    + panel("a", "S", 200.0, 90.0)
    + panel("a", "M", 210.5, 100.0)
    + "seam tube a:sw-nw to a:se-ne\nfinished a:sw-se a:nw-ne\n"
    + "opening top needs 300 around a:nw-ne\n"
}

fn with_tool(scene: fn()) {
  scenarios.run(main, autostart: false, files: [("pocket", pocket().bytes)], scene)
}

test "every edge is measured in every size" with scenarios {
  stdout = """
    edge          S       M
    a:ne-nw  200.00  210.50
    a:ne-se   90.00  100.00
    a:nw-sw   90.00  100.00
    a:se-sw  200.00  210.50

    seam                   S       M
    tube, first side   90.00  100.00
    tube, second side  90.00  100.00

    opening              S       M
    top, stretched  300.00  315.75

    No faults in 1 seam and 2 sizes.

    """
  with_tool(() => {
    expect run_command("pocket --measurements") == CommandResult { stdout }
    expect run_command("--measurements -", input: pocket()) == CommandResult { stdout }
  })
}

test "a fault ends with 1" with scenarios {
  stdout = """
    seam tube, size M: the first side (a) is 5.00 mm too short: it's 100.00 mm, and the second (a) is 100.00 mm, which calls for 105.00 mm
    1 fault in 1 seam and 2 sizes.

    """
  with_tool(() => {
    input = pocket().replace("a:se-ne", "a:se-ne gather 5% tolerance 4.5")
    expect run_command("-", input) == CommandResult { exit_code: 1, stdout }
  })
}

test "a file that can't be checked ends with 2" with scenarios {
  with_tool(() => {
    expect run_command("x")
      == CommandResult { exit_code: 2, stderr: "seams: \"x\": no such file or folder\n" }
    expect run_command("-", input: [0xff])
      == CommandResult { exit_code: 2, stderr: "seams: -: it isn't UTF-8 text\n" }
    expect run_command("-", input: "sizes")
      == CommandResult { exit_code: 2, stderr: "seams: -: line 1: expected a size after `sizes`\n" }
    expect run_command("").exit_code == 2
  })
}

test "a reader that goes away ends the tool with 141" with scenarios {
  with_tool(() => {
    process = start_command("pocket")
    process.close_output()
    expect process.wait_for_exit(1m) == 141
  })
}
