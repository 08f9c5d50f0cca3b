// The command line. Only this module touches files or prints.
import cli
import io
import system
import ./design { Design }
import ./design_reader
import ./design_writer
import ./dxf
import ./file_kind { Kind }
import ./layout { Entry }
import ./plan
import ./report
import ./rules { Rules, usual_gap }
import ./sail { Invalid, Sail }
import ./source
import ./svg

// Every file is written by the one function that protects the input, sources and designs.
claim never uses files except [files.read, save_output]

// Checks the seams of a sail design, and writes its cutting file.
data Options { command: Command }

type Command =
  | check(design: cli.File, PlanOptions)   // report on a design's seams and panels
  | cut(design: cli.File, OutputOptions)   // report, and write the cutting file as DXF
  | draw(design: cli.File, OutputOptions)  // report, and write a picture of the roll as SVG
  | pack(source: cli.File, PackOptions)    // make a binary design from one written in JSON

data PlanOptions {
  roll: source.RollWidth?,       // the roll's width in mm, in place of the design's
  gap: source.Gap?,              // the least distance between two cuts in mm, or else 20
  nest: Bool,                    // lay the panels out on as short a length of roll as can be found
  one_way: Bool,                 // with --nest, turn no panel end for end
  curve_marks: source.Spacing?,  // the most that marks may be apart on a curved edge, in mm
}

data OutputOptions {
  out: cli.File,  // the file to write
  plan: PlanOptions,
}

// A field's comment is its help, and pack words this one differently.
data PackOptions {
  out: cli.File,  // the design file to write
}

Options is cli.Cli { command as "COMMAND" }

PlanOptions is cli.Cli {
  roll as "--roll MM", gap as "--gap MM", curve_marks as "--curve-marks MM"
}

OutputOptions is cli.Cli { out as "-o --out" }
PackOptions is cli.Cli { out as "-o --out" }

// The command couldn't do its job.
data Refusal { message: Text }

const exit_flagged: u8 = 1
const exit_refused: u8 = 2

fn main() -> u8 {
  options = cli.read<Options>("sailcheck") catch e { return cli.report(e) }
  run(options.command) catch e {
    message = match e {
      Refusal(refusal) => refusal.message
      io.Error(error) => "{error.unquoted()}"
    }

    io.report(exit_refused, "sailcheck: {system.unquoted_line(message)}")
  }
}

fn run(command: Command) -> u8 {
  // No command replaces a JSON source, and only pack replaces a design.
  claim before io.save(saved, _, _) {
    last kind_at(saved) returned Kind.other
      or (command is :pack(_, _) and last kind_at(saved) returned Kind.design)
  }

  // The limits in package.stet let this program write only to --out. The compiler can tell that a
  // file is that option only if it's taken from its record here, so it's passed on by itself.
  match command {
    :check(file, options) => print_report(Job(file, options))
    :cut(file, options) => write_plan(file, options.plan, options.out, dxf.cutting_file)
    :draw(file, options) => write_plan(file, options.plan, options.out, svg.picture)
    :pack(file, options) => pack(file, options.out)
  }
}

// What check, cut and draw all start from.
type Job { sail: Sail, rules: Rules, entries: List<Entry> }

fn Job.new(file: cli.File, options: PlanOptions) -> Job {
  sail = load(file, options.roll)
  rules = Rules {
    gap: options.gap?.units else usual_gap,
    is_nested: options.nest,
    is_one_way: options.one_way,
    curve_spacing: options.curve_marks?.units,
  }

  entries = plan.make(sail, rules)
  Job { sail, rules, entries }
}

fn write_plan(
  file: cli.File,
  options: PlanOptions,
  out: cli.File,
  render: fn(Sail, [Entry]) -> Text,
) -> u8 {
  job = Job(file, options)
  save_output(file.path(), out.path(), render(job.sail, job.entries), may_replace_design: false)
  print_report(job)
}

// Returns the exit code.
fn print_report(job: Job) -> u8 {
  // A script can't take a cutting file for complete if a panel was left out of it.
  claim if succeeds {
    result == if job.entries.any(entry => entry.place is none) { 1 } else { 0 }
  }

  io.write_stdout(report.describe(job.sail, job.entries, job.rules))
  if layout.is_all_cut(job.entries) { 0 } else { exit_flagged }
}

fn load(file: cli.File, roll: source.RollWidth?) -> Sail {
  // The sail is the design that was read, and --roll changes only the roll's width.
  claim if succeeds {
    any design_reader.decode(_) returned design {
      result.design == Design { ..design, roll_width: result.design.roll_width }
        and result.design.roll_width
          == if roll is some(width) { width.units } else { design.roll_width }
    }
  }

  contents = io.read(file.path())
  var design = design_reader.decode(contents) catch damage { fail refusal(file, damage.message()) }
  if roll is some(width) { design.roll_width = width.units }
  Sail(design) catch Invalid(invalid) { fail refusal(file, invalid.message) }
}

fn refusal(file: cli.File, reason: Str) -> Refusal {
  Refusal { message: "{file.text()}: {reason}" }
}

fn pack(file: cli.File, out: cli.File) -> u8 {
  design = source.parse(io.read(file.path())) catch source.BadSource(bad) {
    fail refusal(file, bad.message)
  }

  save_output(file.path(), out.path(), design_writer.encode(design), may_replace_design: true)
  0
}

fn save_output(input: Path, out: Path, contents: [u8], may_replace_design: Bool) {
  claim before io.save(saved, _, _) { io.is_same_file(input, saved) returned false }

  if io.is_same_file(input, out) {
    fail Refusal { message: "the output would overwrite the input" }
  }

  match kind_at(out) {
    :source => fail Refusal { message: "the output would overwrite a JSON source" }
    :design if not may_replace_design => {
      fail Refusal { message: "the output would overwrite a design" }
    }
    :design | :other => io.save(out, contents)
  }
}

fn kind_at(path: Path) -> Kind {
  // Reading a pipe or a device could wait for ever, and neither holds anyone's work.
  if io.stat(path)?.kind != :file { return :other }

  file = io.open(path)
  var start = List.filled(4096, u8(0))
  loop {
    size = file.read_at(0, edit start)
    if file_kind.of(start[..size]) is some(kind) { return kind }
    if size < start.size { return :other }
    start.grow_by(start.size, 0)
  }
}
