// Runs the real main on a simulated machine. The tests here are about input and exit codes, and
// those in end_to_end/ are about what's printed, with a file for each subject.

import random
import server/scenarios { CommandResult, run_command, write_file }
import ./coils_that_pass { sound_coil }
import ./design_writer { write_out }
import ./samples { design_text, hairpin }

pub fn with_tool(scene: fn()) { scenarios.run(main, autostart: false, scene) }

// Gives the design on standard input, and compares all that's printed.
pub fn expect_output(args: Str, design: Str, exit_code: u8, output: [Str]) {
  with_tool(() => {
    expect run_command(args, input: design)
      == CommandResult { exit_code, stdout: output.join("\n") + "\n" }
  })
}

test "a sound coil passes, from a file or from standard input" with scenarios {
  with_tool(() => {
    write_file("a.coil", design_text(1, 2, hairpin))
    outcome = run_command("a.coil")
    expect outcome.exit_code == 0 and outcome.stderr == ""
    expect outcome.stdout.starts_with("Coil: 1 row of 2 tubes, 0 unused\n")
    expect outcome.stdout.contains("Circuit 1\n  front inlet > A1 A2 > front outlet (2 tubes)\n")
    expect outcome.stdout.ends_with("\nPASS\n")
    expect run_command("-", input: design_text(1, 2, hairpin)) == outcome
  })
}

test "a coil with a fault fails" with scenarios {
  with_tool(() => {
    outcome = run_command("-", input: design_text(1, 3, hairpin))
    expect outcome.exit_code == 1 and outcome.stderr == ""
    expect outcome.stdout.contains("forgotten tube: A3 has no connections")
    expect outcome.stdout.ends_with("\nFAIL: 1 fault\n")
  })
}

test "a coil that uses no tubes fails" with scenarios {
  with_tool(() => {
    outcome = run_command("-", input: design_text(1, 2, "unused A1 A2"))
    expect outcome.exit_code == 1 and outcome.stdout.contains("every tube is listed as unused")
  })
}

test "a comment needn't be UTF-8" with scenarios {
  with_tool(() => {
    write_file("a.coil", concat(["# 7 ", [0xb0], "C\n", design_text(1, 2, hairpin)]))
    expect run_command("a.coil").exit_code == 0
  })
}

test "a design that can't be read is neither passed nor failed" with scenarios {
  with_tool(() => {
    write_file("bad.coil", design_text(1, 2, "; back bend A1 A3"))
    expect run_command("bad.coil") == CommandResult {
      exit_code: 2,
      stderr: "coilcheck: bad.coil: line 2: there's no tube 'A3': the grid runs from A1 to A2\n",
    }

    expect run_command("none.coil")
      == CommandResult { exit_code: 2, stderr: "coilcheck: none.coil: no such file or folder\n" }
    expect run_command("-")
      == CommandResult { exit_code: 2, stderr: "coilcheck: -: there's no 'diameter' line\n" }
    expect run_command("").exit_code == 2
  })
}

test "a setting that's given twice is refused, with both of its lines" with scenarios {
  with_tool(() => {
    expect run_command("-", input: design_text(1, 2, "circuit A1 A2") + "rows 2\n")
      == CommandResult {
        exit_code: 2,
        stderr: "coilcheck: -: line 8: rows was already set on line 2\n",
      }
  })
}

const condenser: [u8] = embed "../examples/condenser.coil"
const condenser_report: [u8] = embed "../examples/condenser.out"
const faulty: [u8] = embed "../examples/faulty.coil"
const faulty_report: [u8] = embed "../examples/faulty.out"

test "the examples give their reports" with scenarios {
  with_tool(() => {
    write_file("condenser.coil", condenser)
    write_file("faulty.coil", faulty)
    expect run_command("condenser.coil") == CommandResult { stdout: condenser_report.utf8_lossy() }
    expect run_command("faulty.coil")
      == CommandResult { exit_code: 1, stdout: faulty_report.utf8_lossy() }
  })
}

const readme: [u8] = embed "../README.md"

test "README.md shows the condenser, and all that's printed for it" with scenarios {
  with_tool(() => {
    write_file("condenser.coil", condenser)
    printed = run_command(each("condenser.coil", "--parts condenser.coil")).stdout
    expect readme.contains(concat(["```\n", condenser, "```\n"]))
    expect readme.contains("```\n{printed}```\n")
  })
}

test "a random sound coil passes, but not with a connection left out" (seed: u64) with scenarios {
  var rng = random.new(seed)
  sample = sound_coil(edit rng)
  var broken = copy sample
  _ = broken.connections.remove(rng.below(broken.connections.size))
  (sound_text, broken_text) = (write_out(edit rng, sample).text, write_out(edit rng, broken).text)
  with_tool(() => {
    outcome = run_command("-", input: sound_text)
    expect outcome.exit_code == 0 and outcome.stdout.ends_with("\nPASS\n")
    expect run_command("-", input: broken_text).exit_code == 1
  })
}
