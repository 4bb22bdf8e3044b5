// The command line. Nothing is printed until the whole script has been accepted.
import cli
import io
import ./aligned
import ./editable
import ./order
import ./page
import ./parts
import ./refusal { Refusal }
import ./script { Script }
import ./source
import ./tally

// Keeps overlapping dialogue lined up through edits and changes of page width.
type Command =
  | unalign(file: cli.FileOrDash?)       // turn aligned brackets into named meeting points
  | align(file: cli.FileOrDash?, Align)  // rebuild the aligned script from an editable one
  | parts(file: cli.FileOrDash?, Parts)  // print each actor's part from an editable script
  | loops(file: cli.FileOrDash?)         // count each actor's loops and words in an editable script

const default_width = 72

type Positive = Int where it >= 1

data Align {
  compact: Bool,                    // leave out blank lines, unless they part loops or overlaps
  loop_name: Text?,                 // print only the loop with this number, or "start"
  width: Positive = default_width,  // the page's width in columns
}

data Parts {
  actor: Text?,                     // print only this actor's part
  cue_words: Positive = 6,          // the most words to quote in a cue
  loop_name: Text?,                 // print only the loop with this number, or "start"
  width: Positive = default_width,  // the page's width in columns
}

Command is cli.Cli
Align is cli.Cli { loop_name as "--loop NUMBER", width as "-w --width" }

Parts is cli.Cli {
  actor as "-a --actor NAME", loop_name as "--loop NUMBER", width as "-w --width"
}

// An option asks for an actor or a loop that the script doesn't have.
data NotInScript { message: Text }

fn Command.file(self) -> cli.FileOrDash? {
  match self {
    :unalign(file) | :align(file, _) | :parts(file, _) | :loops(file) => file
  }
}

fn run(command: Command, input: Str) -> Text {
  match command {
    :unalign(_) => editable.write(aligned.parse(input))
    :align(_, options) => {
      script = editable.parse(input)
      var output = page.write(script, options.width, options.compact)
      if chosen_loop(script, options.loop_name) is some(index) {
        output = page.excerpt(output, index)
      }

      warn_if_too_wide(output, options.width)
      output
    }
    :parts(_, options) => {
      script = editable.parse(input)
      style = parts.Style { width: options.width, cue_words: options.cue_words }
      only_loop = chosen_loop(script, options.loop_name)
      actors = chosen_actors(script, options.actor, only_loop)
      output = parts.write(script, actors, style, only_loop)
      warn_if_too_wide(output, options.width)
      output
    }
    :loops(_) => tally.write(editable.parse(input))
  }
}

fn chosen_loop(script: Script, choice: Text?) -> Int? {
  name = try choice

  // The whole file is checked, even if it lacks the loop or the actor that's asked for.
  order.refuse_if_impossible(script)
  script.find_loop(name) else fail NotInScript { message: "the script has no loop {name}" }
}

fn chosen_actors(script: Script, choice: Text?, only_loop: Int?) -> List<Int> {
  var cast = List.filled_by(script.actors.size, actor => actor)
  if only_loop is some(index) {
    loops_by_actor = tally.loops_by_actor(script)
    cast.retain(actor => loops_by_actor[actor].has(index))
  }

  name = choice else return cast
  key = source.actor_key(name)
  actor = cast.first_where(each => source.actor_key(script.actors[each]) == key) else {
    message: Text = if only_loop is some(index) {
      "{name} has no speech in loop {script.loops[index].name}"
    } else {
      "{name} isn't in the cast ({script.actors.join(", ")})"
    }

    fail NotInScript { message }
  }

  [actor]
}

fn warn_if_too_wide(output: Str, width: Int) {
  count = output.lines().count(line => source.width_of(line) > width)
  if count > 0 {
    lines = count.with_noun("line", "lines")
    io.print_error("overlap: warning: {lines} couldn't be broken to fit a width of {width}")
  }
}

fn complain(exit_code: u8, message: Str) -> u8 {
  io.print_error(message)
  exit_code
}

fn main() -> u8 {
  command = cli.read<Command>("overlap") catch e { return cli.report(e) }
  file = command.file()?.file()
  name: Text = file?.text() else "<stdin>"
  bytes = io.reader_or_stdin(file?.path()).read_all() catch e {
    return io.report(2, "overlap: {e}")
  }

  input = bytes.utf8() else return io.report(2, "overlap: save the script as UTF-8 text first")
  output = run(command, input) catch e {
    return match e {
      Refusal(refused) => complain(1, refused.report(name))
      NotInScript(missing) => complain(2, "overlap: {missing.message}")
    }
  }

  io.with_stdout(add => add(output)) catch e {
    return io.report(3, "overlap: the output is incomplete: {e}")
  }

  0
}
