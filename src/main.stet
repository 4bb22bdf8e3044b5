// The command line. Nothing is printed until the whole script has been accepted.
import cli
import io
import ./aligned
import ./editable
import ./page
import ./parts
import ./refusal { Refusal }
import ./script { Script }
import ./source
import ./tally

// Keeps overlapping dialogue lined up through edits and changes of page width.
type Command =
  | unalign(file: cli.FileOrDash?)       // turn aligned brackets into named meeting points
  | align(file: cli.FileOrDash?, Align)  // rebuild the aligned script from an editable one
  | parts(file: cli.FileOrDash?, Parts)  // print each actor's part from an editable script
  | loops(file: cli.FileOrDash?)         // count each actor's loops and words in an editable script

const default_width = 72

type Positive = Int where it >= 1

data Align {
  width: Positive = default_width,  // the page's width in columns
}

data Parts {
  actor: Text?,                     // print only this actor's part
  cue_words: Positive = 6,          // the most words to quote in a cue
  width: Positive = default_width,  // the page's width in columns
}

Command is cli.Cli
Align is cli.Cli { width as "-w --width" }
Parts is cli.Cli { actor as "-a --actor NAME", width as "-w --width" }

data UnknownActor { name: Text, cast: List<Text> }

fn Command.file(self) -> cli.FileOrDash? {
  match self {
    :unalign(file) | :align(file, _) | :parts(file, _) | :loops(file) => file
  }
}

fn run(command: Command, input: Str) -> Text {
  match command {
    :unalign(_) => editable.write(aligned.parse(input))
    :align(_, options) => {
      output = page.write(editable.parse(input), options.width)
      warn_if_too_wide(output, options.width)
      output
    }
    :parts(_, options) => {
      script = editable.parse(input)
      style = parts.Style { width: options.width, cue_words: options.cue_words }
      output = parts.write(script, chosen_actors(script, options.actor), style)
      warn_if_too_wide(output, options.width)
      output
    }
    :loops(_) => tally.write(editable.parse(input))
  }
}

fn chosen_actors(script: Script, choice: Text?) -> List<Int> {
  name = choice else return List.filled_by(script.actors.size, actor => actor)
  actor = script.actors.find_where(each => source.actor_key(each) == source.actor_key(name))
  [actor else fail UnknownActor { name, cast: script.actors }]
}

fn warn_if_too_wide(output: Str, width: Int) {
  count = output.lines().count(line => source.width_of(line) > width)
  if count > 0 {
    lines = count.with_noun("line", "lines")
    io.print_error("overlap: warning: {lines} couldn't be broken to fit a width of {width}")
  }
}

fn complain(exit_code: u8, message: Str) -> u8 {
  io.print_error(message)
  exit_code
}

fn main() -> u8 {
  command = cli.read<Command>("overlap") catch e { return cli.report(e) }
  file = command.file()?.file()
  name: Text = file?.text() else "<stdin>"
  bytes = io.reader_or_stdin(file?.path()).read_all() catch e {
    return io.report(2, "overlap: {e}")
  }

  input = bytes.utf8() else return io.report(2, "overlap: save the script as UTF-8 text first")
  output = run(command, input) catch e {
    return match e {
      Refusal(refused) => complain(1, refused.report(name))
      UnknownActor(actor) => {
        complain(2, "overlap: {actor.name} isn't in the cast ({actor.cast.join(", ")})")
      }
    }
  }

  io.with_stdout(add => add(output)) catch e {
    return io.report(3, "overlap: the output is incomplete: {e}")
  }

  0
}
