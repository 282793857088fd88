import cli
import io
import system
import ./check
import ./design
import ./parts
import ./report

const passed: u8 = 0
const has_faults: u8 = 1
const not_checked: u8 = 2

// Checks the circuits of a cooling coil, and draws its faces. FILE is a design, or - for standard
// input. Exits with 0 if the coil passes, 1 if it has faults, and 2 if it couldn't be checked.
data Options {
  file: cli.FileOrDash,
  parts: Bool,  // if the coil passes, list its bends and legs in place of the report
}

Options is cli.Cli { file as "FILE" }

fn give_up(options: Options, reason: Str) -> u8 {
  io.report(not_checked, "coilcheck: {options.file}: {system.unquoted_line(reason)}")
}

fn check_file(options: Options) -> u8 {
  // The exit code says that a coil passed only if the checks passed the design that was read.
  claim if result == 0 {
    any design.parse(_) returned coil {
      any check.examine(examined) returned findings {
        identical(examined, coil) and findings.passes()
      }
    }
  }

  // Parts are only listed for a coil that passed, and with the heights that it passed with.
  claim before parts.write(listed, tall) {
    any check.examine(examined) returned findings {
      identical(examined, listed) and findings.passes() and identical(findings.tall, tall)
    }
  }

  contents = io.reader_or_stdin(options.file.path()).read_all() catch e {
    return give_up(options, "{e.reason}")
  }

  // Only comments can hold anything but ASCII, so their encoding doesn't matter.
  coil = design.parse(contents.utf8_lossy()) catch e {
    return give_up(
      options,
      if e.line is some(line) { "line {line}: {e.message}" } else { e.message },
    )
  }

  findings = check.examine(coil)
  text = if options.parts and findings.passes() {
    parts.write(coil, findings.tall)
  } else {
    report.write(coil, findings)
  }

  io.write_stdout(text) catch e {
    return io.report(not_checked, "coilcheck: the report is incomplete: {e}")
  }

  if findings.passes() { passed } else { has_faults }
}

fn main() -> u8 {
  // A command line that can't be read is the only way around the check.
  claim cli.read failed _ or any check_file(_) returned code { code == result }

  options = cli.read<Options>("coilcheck") catch e { return cli.report(e) }
  check_file(options)
}
