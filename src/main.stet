// The command line. Only this module touches files or prints.
import cli
import io
import system
import ./design_writer
import ./source

// Checks the seams of a sail design, and writes its cutting file.
data Options { command: Command }

type Command =
  | pack(source: cli.File, PackOptions)  // make a binary design from one written in JSON

data PackOptions {
  out: cli.File,  // the design file to write
}

Options is cli.Cli { command as "COMMAND" }
PackOptions is cli.Cli { out as "-o --out" }

// The command couldn't do its job.
data Refusal { message: Text }

const exit_refused: u8 = 2

fn main() -> u8 {
  options = cli.read<Options>("sailcheck") catch e { return cli.report(e) }
  run(options.command) catch e {
    message = match e {
      Refusal(refusal) => refusal.message
      io.Error(error) => "{error.unquoted()}"
    }

    io.report(exit_refused, "sailcheck: {system.unquoted_line(message)}")
  }
}

fn run(command: Command) -> u8 {
  match command {
    :pack(file, options) => pack(file, options.out)
  }
}

fn pack(file: cli.File, out: cli.File) -> u8 {
  design = source.parse(io.read(file.path())) catch source.BadSource(bad) {
    fail Refusal { message: "{file.text()}: {bad.message}" }
  }

  save_output(file.path(), out.path(), design_writer.encode(design))
  0
}

fn save_output(input: Path, out: Path, contents: [u8]) {
  if io.is_same_file(input, out) {
    fail Refusal { message: "the output would overwrite the input" }
  }

  io.save(out, contents)
}
