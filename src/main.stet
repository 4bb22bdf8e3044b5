// The command line. Nothing is printed until the whole script has been accepted.
import cli
import io
import ./aligned
import ./editable
import ./order

// Keeps overlapping dialogue lined up through edits and changes of page width.
type Command =
  | unalign(file: cli.FileOrDash?)  // turn aligned brackets into named meeting points

Command is cli.Cli

fn Command.file(self) -> cli.FileOrDash? {
  match self {
    :unalign(file) => file
  }
}

fn run(command: Command, input: Str) -> Text {
  match command {
    :unalign(_) => {
      script = aligned.parse(input)
      order.refuse_if_impossible(script)
      editable.write(script)
    }
  }
}

fn main() -> u8 {
  command = cli.read<Command>("overlap") catch e { return cli.report(e) }
  file = command.file()?.file()
  name: Text = file?.text() else "<stdin>"
  bytes = io.reader_or_stdin(file?.path()).read_all() catch e {
    return io.report(2, "overlap: {e}")
  }

  input = bytes.utf8() else return io.report(2, "overlap: save the script as UTF-8 text first")
  output = run(command, input) catch refused {
    io.print_error(refused.report(name))
    return 1
  }

  io.with_stdout(add => add(output)) catch e {
    return io.report(3, "overlap: the output is incomplete: {e}")
  }

  0
}
