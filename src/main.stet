// The command line, input and output. README.md has the exit codes.
import cli
import cores
import io
import system
import ./analysis
import ./net_file
import ./report
import ./sample
import ./widen { Widened }

// Finds the shortest route to a deadlock or a jam in a brewery that's described as a Petri net.
type Command =
  // search the net in a file, or in standard input for -
  | check(file: cli.FileOrDash, CheckOptions)
  // make up a brewery, and search that
  | sample(SampleOptions)

data CheckOptions {
  jams: Bool,             // look for states from which no finish can be reached
  widen: Bool,            // give full lanes more room; set --max-states if a count keeps growing
  max_states: Positive?,  // give up after exploring N states
}

data SampleOptions {
  batches: sample.Batches = 4,  // how many batches to brew
  seed: u64 = 1,                // picks each batch's tanks and pipes
  careful: Bool,                // have each batch reserve the next tank as it takes a pipe
  print: Bool,                  // print the net instead of searching it
  jams: Bool,                   // look for states from which no finish can be reached
  max_states: Positive?,        // give up after exploring N states
}

type Positive = Int where it >= 1

Command is cli.Cli
CheckOptions is cli.Cli
SampleOptions is cli.Cli

fn main() -> u8 {
  cores.use_huge_pages()  // They make a large search up to a tenth faster, for some more memory.
  command = cli.read<Command>("brewjam", prints_help: false) catch e {
    if e.reason is not :help { return cli.report(e) }
    return print(e.help.map(line => "{line}\n").join(""), 0)
  }

  match command {
    :check(file, options) => {
      bytes = io.reader_or_stdin(file.path()).read_all() catch e { return refuse("{e}") }
      text = bytes.utf8() else return refuse("the net isn't UTF-8 text")
      check(text, options.max_states, options.jams, options.widen)
    }
    :sample(options) => {
      text = sample.brewery(options.batches, options.seed, options.careful)
      if options.print { print(text, 0) } else { check(text, options.max_states, options.jams) }
    }
  }
}

fn check(text: Str, max_states: Int?, finds_jams: Bool, widens: Bool = false) -> u8 {
  // A search that's stopped, as by a lack of memory, has printed no verdict.
  claim before io.write_stdout(_) {
    if widens {
      widen.search_with_room(_, _, finds_jams) returned _
    } else {
      analysis.analyze(_, _, finds_jams) returned _
    }
  }

  claim never uses Stdout except [io.write_stdout]

  net = net_file.parse(text) catch e { return refuse(e.message()) }
  if finds_jams and net.finishes.is_empty() { return refuse("--jams needs a finish line") }

  if widens {
    Widened { net: wide, finding, grown } = widen.search_with_room(net, max_states, finds_jams)
    print(report.describe(wide, finding, grown), finding.exit_code())
  } else {
    finding = analysis.analyze(net, max_states, finds_jams)
    print(report.describe(net, finding), finding.exit_code())
  }
}

fn print(text: Str, exit_code: u8) -> u8 {
  io.write_stdout(text) catch e { return io.report(4, "brewjam: output was lost: {e}") }
  exit_code
}

fn refuse(message: Str) -> u8 { io.report(2, "brewjam: {system.unquoted_line(message)}") }
