// The `fuse` command. It reads the arguments and the file, and prints what the other modules make.
import cli
import io
import ./compiler
import ./source

// Compiles firework shows, and rehearses them on a simulated firing box.
data Options { command: Command }

type Command =
  | check(file: cli.File)  // look for mistakes, and run nothing

Options is cli.Cli { command as "COMMAND" }

fn main() -> u8 {
  options = cli.read<Options>("fuse") catch e { return cli.report(e) }
  :check(file) = options.command
  text = io.read_text(file.path()) catch e { return io.report(2, "fuse: {e}") }
  _ = compiler.compile(text) catch mistake {
    io.print_error(source.describe(mistake, "{file}", text))
    return 1
  }

  0
}
