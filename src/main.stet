// axles [--plan] [--round] [SKETCH]
//
// Exits with 0 if the train is fit to drive, 1 if it's overloaded or unstable, 2 if the sketch
// can't be read, and 3 if the report can't be written.
import cli
import io
import system
import ./loads { weigh }
import ./report { Report, report }
import ./sketch { read_train }

const forklift_increment = 50  // This is in millimeters.

// Finds the load on each axle group of a truck and its trailers, from a side view drawn in text.
data Options {
  sketch: cli.FileOrDash?,  // the sketch's file, or else standard input
  plan: Bool,               // give numbered steps that slide rows of cargo, in place of one slide
  round: Bool,              // give distances to slide in multiples of 5 cm, wherever that's safe
}

Options is cli.Cli { sketch as "SKETCH" }

fn complain(exit_code: u8, message: Str) -> u8 {
  io.report(exit_code, "axles: {system.unquoted_line(message)}")
}

fn main() -> u8 {
  options = cli.read<Options>("axles") catch e { return cli.report(e) }
  input = io.reader_or_stdin(options.sketch?.path()).read_all() catch e {
    return complain(2, "{e}")
  }

  text = input.utf8() else return complain(2, "the sketch isn't UTF-8 text")
  train = read_train(text) catch mistake { return complain(2, mistake.message()) }
  bearings = weigh(train)
    else return complain(2, "a load comes to over a billion tonnes, so check the dimensions")
  increment = if options.round { forklift_increment } else { 1 }
  Report { text: printed, is_all_clear } =
    report(train, bearings, wants_plan: options.plan, increment: increment)
  io.with_stdout(print => print(printed)) catch e {
    return complain(3, "the report is incomplete: {e.text()}")
  }

  if is_all_clear { 0 } else { 1 }
}
