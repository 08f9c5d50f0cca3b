// These tests run the real main on a simulated machine.
import server/scenarios {
  CommandResult, check_all_or_nothing, read_file, read_file_bytes, run_command, write_file,
}
import ./design { Panel, Seam, SeamKind }
import ./samples { design_file, design_of, mm, rectangle, seam_of, square_collar }

const jib_json: [u8] = embed "../examples/jib.json"

// Runs a test's commands on a machine that has the example, as jib.json and jib.sail.
fn with_jib(scene: fn()) {
  scenarios.run(main, autostart: false, () => {
    write_file("jib.json", jib_json)
    expect run_command("pack jib.json -o jib.sail") == CommandResult {}
    scene()
  })
}

fn refused(message: Str) -> CommandResult {
  CommandResult { exit_code: 2, stderr: "sailcheck: {message}\n" }
}

// Packs the example with one change, as changed.sail.
fn change_jib(before: Str, after: Str) {
  expect jib_json.contains(before)
  write_file("changed.json", jib_json.replace(before, after))
  expect run_command("pack changed.json -o changed.sail") == CommandResult {}
}

const jib_report: [u8] = embed "../test/jib.out"

test "check reports on a good design" with scenarios {
  with_jib(() => {
    expect run_command("check jib.sail") == CommandResult { stdout: jib_report.utf8_lossy() }
  })
}

const readme: [u8] = embed "../README.md"

test "README.md shows the example's report as it is" {
  shown = jib_report.utf8_lossy().lines().map(line => if line == "" { "" } else { "    {line}" })
  expect readme.contains(shown.join("\n"))
}

test "check flags a seam whose sides differ" with scenarios {
  with_jib(() => {
    change_jib(`"bow": -16`, `"bow": -60`)
    outcome = run_command("check changed.sail")
    expect outcome.exit_code == 1
    expect outcome.stdout.lines()
        .filter(line => line.contains("MISMATCHED"))
        .map(line => line.trim()[..1])
      == ["2"]
  })
}

test "check flags the panels that a narrower roll can't take" with scenarios {
  with_jib(() => {
    outcome = run_command("check jib.sail --roll 850.5")
    expect outcome.exit_code == 1

    // The panel is 800 mm deep, with bows of 45 and 18 mm and allowances of 20 and 12 mm.
    expect outcome.stdout.contains("895.000  HELD BACK: too wide by 44.5 mm\n")
    expect outcome.stdout.contains(
      "0 seams mismatched, 1 panel too wide.\n4 of 5 panels can be cut"
    )
    expect run_command("check jib.sail --roll {each("0", "wide", "1.0001")}").exit_code == 2
  })
}

type Excess = Int where -2 <= it <= 2

// A strip is 900 mm long and 500 mm wide, plus its excesses. `is_first` is its side of the seam to
// the next strip.
type Strip { length: Excess, width: Excess, is_first: Bool }

// Packs strips that are sewn side to side, for a roll of 521 mm and a tolerance of 1 mm. Each gets
// 10 mm on both long edges.
fn pack_strips(strips: [Strip]) {
  var panels = List<Panel>(), seams = List<Seam>()
  for at, strip in strips {
    var panel = rectangle("p{at}", 900 + strip.length, 500 + strip.width)
    if at == 0 { panel.edges[0].hem = 10 * mm }
    if at + 1 == strips.size {
      panel.edges[2].hem = 10 * mm
    } else {
      own = (u32(at), u32(2))
      next = (u32(at + 1), u32(0))
      seams.push(if strip.is_first { seam_of(own, next) } else { seam_of(next, own) })
    }

    panels.push(panel)
  }

  write_file("strips.sail", design_writer.encode(Design {
    ..design_of(panels, seams),
    roll_width: 521 * mm,
    tolerance: 1 * mm,
    kinds: [SeamKind { name: "lap", first: 10 * mm, second: 10 * mm }],
  }))
}

fn is_mismatched(strips: [Strip], seam: Int) -> Bool {
  0 <= seam < strips.size - 1 and (strips[seam].length - strips[seam + 1].length).abs() > 1
}

// This is empty for a strip that's cut.
fn why_held(strips: [Strip], at: Int) -> Text {
  var reasons = List<Text>()
  if strips[at].width == 2 { reasons.push("too wide by 1 mm") }
  if is_mismatched(strips, at - 1) or is_mismatched(strips, at) { reasons.push("mismatched seam") }
  reasons.join(", ")
}

fn check_report(strips: [Strip], outcome: CommandResult) {
  lines = outcome.stdout.lines()
  var mismatched = 0, ready = 0, cloth = -20
  for seam in 0..strips.size - 1 {
    if is_mismatched(strips, seam) { mismatched += 1 }
    expect lines[3 + seam].words().last()
      == if is_mismatched(strips, seam) { "MISMATCHED" } else { "ok" }
  }

  for at, strip in strips {
    reason = why_held(strips, at)
    verdict = if reason == "" { "ok" } else { "HELD BACK: {reason}" }
    expect lines[4 + strips.size + at].words().list().join(" ")
      == "p{at} 0 {900 + strip.length}.000 {520 + strip.width}.000 {verdict}"
    if reason == "" {
      ready += 1
      cloth += 920 + strip.length
    }
  }

  too_wide = strips.count(strip => strip.width == 2)
  expect lines.last_items(2).join("\n") == """
    {mismatched.with_noun("seam", "seams")} mismatched, {too_wide.with_noun("panel", "panels")} too wide.
    {ready} of {strips.size} panels can be cut, from {max(cloth, 0)} mm of cloth.
    """
  expect outcome.exit_code == if ready == strips.size { 0 } else { 1 }
}

test "every output flags just the seams and panels that it should" (strips: [Strip; 4])
    with scenarios {
  scenarios.run(main, autostart: false, () => {
    pack_strips(strips)
    for command in ["check strips.sail", "cut strips.sail -o a.dxf", "draw strips.sail -o a.svg"] {
      check_report(strips, run_command(command))
    }

    file = read_file("a.dxf") else panic("it was written")
    picture = read_file("a.svg") else panic("it was written")
    var held = 0
    for at in 0..strips.size {
      reason = why_held(strips, at)
      expect file.count("\n1\np{at}\n") == if reason == "" { 1 } else { 0 }
      expect picture.count(">p{at}</text>") == 1
      if reason != "" {
        held += 1
        expect file.contains("\n999\nHELD BACK, {reason}: p{at}\n")
        expect picture.contains(">p{at} is held back: {reason}</text>")
      }
    }

    expect (file.count("HELD BACK"), picture.count("#d02020")) == (held, held)
    expect file.count("POLYLINE\n8\nCUT\n") == strips.size - held
  })
}

// Each panel's length differs from the next one's by 3 mm, so no seam between them matches.
test "a report writes all of its counts without commas" with scenarios {
  panels = List.filled_by(1001, at => rectangle("p{at}", 100 + 3 * (at % 2), 10))
  seams = List.filled_by(1000, at => seam_of((u32(at), 2), (u32(at + 1), 0)))
  scenarios.run(main, autostart: false, () => {
    write_file("loose.sail", design_writer.encode(design_of(panels, [])))
    expect run_command("check loose.sail").stdout
      .ends_with("\n1001 of 1001 panels can be cut, from 121600 mm of cloth.\n")
    write_file("sewn.sail", design_writer.encode(design_of(panels, seams)))
    expect run_command("check sewn.sail --roll 9").stdout.ends_with(
      "\n1000 seams mismatched, 1001 panels too wide.\n0 of 1001 panels can be cut, from 0 mm of cloth.\n"
    )
  })
}

// Runs a test's commands on a machine that has one of test/designs, as design.sail.
fn with_design(name: Str, scene: fn()) {
  scenarios.run(main, autostart: false, () => {
    write_file("design.json", design_file("{name}.json"))
    expect run_command("pack design.json -o design.sail") == CommandResult {}
    scene()
  })
}

test "a panel that's drawn to fill the cloth is cut, whatever its corners" with scenarios {
  name = each("cross_cut", "corners")
  with_design(name, () => {
    expect run_command("cut design.sail -o a.dxf")
      == CommandResult { stdout: design_file("{name}.out") }
  })
}

test "a panel that fills the cloth is held back from a roll that's any narrower" with scenarios {
  with_design("cross_cut", () => {
    expect run_command("check design.sail --roll 913.999")
      == CommandResult { exit_code: 1, stdout: design_file("cross_cut_narrow.out") }
  })
}

// The first seam differs by exactly the tolerance, and the second by a micrometre more.
test "cut writes only the panel that nothing holds back" with scenarios {
  with_design("storm", () => {
    expect run_command("cut design.sail -o a.dxf")
      == CommandResult { exit_code: 1, stdout: design_file("storm.out") }
    file = read_file("a.dxf") else panic("it was written")
    expect file.count("POLYLINE\n8\nCUT\n") == 1 and file.contains("\n1\nfoot\n")
    expect run_command("cut a.dxf -o b.dxf") == refused("a.dxf: it isn't a sail design file")
  })
}

test "a rounded corner keeps its wider hem" with scenarios {
  with_design("rounded", () => {
    row = run_command("cut design.sail -o a.dxf").stdout.lines()[3].words().list()
    expect [row[2], row[3]].map(size => size.to_float()?.round()) == [some(1052.0), some(652.0)]
  })
}

test "a tab's hem steps out, and a small fillet's is mitred" with scenarios {
  with_design("oddments", () => {
    expect run_command("cut design.sail --curve-marks 20 -o a.dxf")
      == CommandResult { stdout: design_file("oddments.out") }
  })
}

test "the collar's opening is cut, and shows in the picture" with scenarios {
  with_design("oddments", () => {
    expect run_command("cut design.sail -o a.dxf").exit_code == 0
    expect run_command("draw design.sail -o a.svg").exit_code == 0
    expect read_file("a.dxf")?.count("POLYLINE\n8\nCUT\n") == 5 + 1
    expect read_file("a.svg")?.count("<polygon") == 2 * 5 + 1
  })
}

test "cut numbers every mark of panels that come to a point" with scenarios {
  with_design("gores", () => {
    expect run_command("cut design.sail -o a.dxf")
      == CommandResult { stdout: design_file("gores.out") }
    file = read_file("a.dxf") else panic("it was written")
    for seam in 1..=2 {
      for mark in 1..=11 { expect file.count("\n1\n{seam}-{mark}\n") == 2 }
    }
  })
}

test "cut and draw report on panels whose marks are crowded" with scenarios {
  (name, command) = (each("radial", "lapped", "dart"), each("cut", "draw"))
  with_design(name, () => {
    expect run_command("{command} design.sail -o out")
      == CommandResult { stdout: design_file("{name}.out") }
  })
}

test "three gores nest side by side" with scenarios {
  with_design("radial", () => {
    tables = design_file("radial.out").lines()[..12].join("\n")
    expect run_command("{each("check", "cut -o a", "draw -o a")} design.sail --nest")
      == CommandResult {
        stdout: """
          {tables}
          3 of 3 panels can be cut, from 3036.569 mm of cloth.
          Nesting saves 6113.138 mm, and the panels take 56% of the cloth.

          """,
      }
  })
}

test "patches nest in each other's hollows, and the one that's held back takes no cloth"
    with scenarios {
  (options, cloth, saving) = each(
    ("--nest", "1320", "Nesting saves 1220 mm, and the panels take 93% of the cloth.\n"),
    ("--nest --one-way", "2020", "Nesting saves 520 mm, and the panels take 60% of the cloth.\n"),
    (
      "--nest --gap 5.5",
      "1305.5",
      "Nesting saves 1205.5 mm, and the panels take 94% of the cloth.\n",
    ),
    ("--gap 5.5 --one-way", "2511", ""),
  )
  with_design("patches", () => {
    expect run_command("{each("check", "cut -o a", "draw -o a")} design.sail {options}")
      == CommandResult {
        exit_code: 1,
        stdout: """
          Patches: roll 914 mm wide, seams to match within 1 mm

          Panel   Grain    Length     Width  Result
          pocket      0   500.000    50.000  ok
          tack        0  1000.000   900.000  ok
          tape       90    50.000  1000.000  HELD BACK: too wide by 86 mm
          clew        0  1000.000   900.000  ok

          0 seams mismatched, 1 panel too wide.
          3 of 4 panels can be cut, from {cloth} mm of cloth.
          {saving}
          """,
      }
  })
}

// The collar's cloth is 624 mm square, less a 276 mm square, and the scrap would fit in that.
test "nothing is nested in an opening, and the share of the cloth leaves it out" with scenarios {
  scenarios.run(main, autostart: false, () => {
    design = design_of([square_collar(20), rectangle("scrap", 76, 100)], [])
    write_file("a.sail", design_writer.encode(design))
    expect run_command("check a.sail --nest --roll 624").stdout.ends_with(
      "from 720 mm of cloth.\nNesting saves 0 mm, and the panels take 71% of the cloth.\n"
    )
  })
}

test "a patch isn't nested in a collar that fills the roll" with scenarios {
  with_design("collar", () => {
    expect run_command("check design.sail --nest")
      == CommandResult { stdout: design_file("collar.out") }
  })
}

test "offcuts take no more cloth for being free to turn" with scenarios {
  with_design("offcuts", () => {
    expect run_command("check design.sail --nest {each("", "--one-way")}")
      == CommandResult { stdout: design_file("offcuts.out") }
  })
}

test "nesting saves nothing if nothing is cut" with scenarios {
  with_design("patches", () => {
    outcome = run_command("cut design.sail --nest --roll 49 -o a")
    expect outcome.exit_code == 1
    expect outcome.stdout.ends_with(
      "from 0 mm of cloth.\nNesting saves 0 mm, and the panels take 0% of the cloth.\n"
    )
  })
}

test "nesting lets in no panel that's a micrometre too wide" with scenarios {
  with_design("storm", () => {
    expect run_command("check design.sail --nest --roll 609.999")
      == CommandResult { exit_code: 1, stdout: design_file("storm_narrow.out") }
  })
}

test "--gap is the space between panels that go end to end" with scenarios {
  (gap, cloth) = each(("5.5", 2511), ("1", 2502), ("20.000", 2540), ("1000", 4500))
  with_design("patches", () => {
    outcome = run_command("{each("check", "cut -o a", "draw -o a")} design.sail --gap {gap}")
    expect outcome.exit_code == 1
    expect outcome.stdout.ends_with("3 of 4 panels can be cut, from {cloth} mm of cloth.\n")
  })
}

test "any other gap is refused, and nothing is written" with scenarios {
  gap = each("0.999", "1000.001", "0", "-5", "5.0001", "wide")
  with_design("patches", () => {
    outcome = run_command("cut design.sail --nest --gap {gap} -o none.dxf")
    expect outcome.exit_code == 2 and outcome.stdout == "" and outcome.stderr.contains("--gap")
    expect read_file("none.dxf") is none
  })
}

// Seams 1 and 4 are curved, 2 is straight, and 3 is made of straight segments.
fn staysail_seams(roll: Int, first: Int, fourth: Int) -> Text {
  """
    Staysail: roll {roll} mm wide, seams to match within 1 mm

    Seam  Kind  First         Length  Second           Length  Difference  Marks  Result
       1  lap   foot/top    2001.200  lower/bottom   2001.541       0.341  {"{first}".pad_start(5)}  ok
       2  lap   lower/top   2000.000  middle/bottom  2000.000       0.000      4  ok
       3  lap   middle/top  2001.599  upper/bottom   2001.599       0.000      4  ok
       4  lap   upper/top   2000.001  head/bottom    2000.001       0.000  {"{fourth}".pad_start(5)}  ok
    """
}

test "--curve-marks gives the curved seams more marks, and the report counts them" with scenarios {
  (options, first, fourth) = each(
    ("", 4, 4),
    ("--curve-marks 200", 11, 11),
    ("--curve-marks 200.12", 11, 10),
    ("--curve-marks 2e2", 11, 11),
    ("--curve-marks 800", 4, 4),
    ("--curve-marks 1000000", 4, 4),
  )
  with_design("staysail", () => {
    expect run_command("{each("check", "cut -o a", "draw -o a")} design.sail {options}")
      == CommandResult {
        stdout: """
          {staysail_seams(914, first, fourth)}

          Panel   Grain    Length    Width  Result
          foot        0  2050.000  727.000  ok
          lower       0  2050.000  658.000  ok
          middle      0  2050.000  664.010  ok
          upper       0  2050.000  664.510  ok
          head        0  2050.000  637.500  ok

          0 seams mismatched, 0 panels too wide.
          5 of 5 panels can be cut, from 10330 mm of cloth.

          """,
      }
  })
}

test "--curve-marks mixes with other options, and reaches a panel that's held back" with scenarios {
  with_design("staysail", () => {
    expect run_command("draw design.sail --curve-marks 10 --roll 700 --gap 5 -o a.svg")
      == CommandResult {
        exit_code: 1,
        stdout: """
          {staysail_seams(700, 201, 201)}

          Panel   Grain    Length    Width  Result
          foot        0  2050.000  727.000  HELD BACK: too wide by 27 mm
          lower       0  2050.000  658.000  ok
          middle      0  2050.000  664.010  ok
          upper       0  2050.000  664.510  ok
          head        0  2050.000  637.500  ok

          0 seams mismatched, 1 panel too wide.
          4 of 5 panels can be cut, from 8215 mm of cloth.

          """,
      }

    picture = read_file("a.svg") else panic("it was written")
    for mark in 1..=201 { expect picture.count(">1-{mark}</text>") == 2 }
  })
}

fn numbers(seam: Int, count: Int) -> Text {
  List.filled_by(count, at => "{seam}-{at + 1}").join(" ")
}

test "the cutting file has the closer marks on both panels of a curved seam" with scenarios {
  with_design("staysail", () => {
    expect run_command("cut design.sail --curve-marks 200 -o a.dxf").exit_code == 0
    file = read_file("a.dxf") else panic("it was written")
    words = file.lines().chunks(2).filter(field => field[0] == "1").map(field => field[1])

    // After the file's version, each panel has its marks' numbers and then its name.
    expect words.join(" ")
      == [
        "AC1009",
        "{numbers(1, 11)} foot",
        "{numbers(1, 11)} {numbers(2, 4)} lower",
        "{numbers(2, 4)} {numbers(3, 4)} middle",
        "{numbers(3, 4)} {numbers(4, 11)} upper",
        "{numbers(4, 11)} head",
      ].join(" ")
  })
}

test "any other --curve-marks is refused, and nothing is written" with scenarios {
  spacing = each("9.999", "1000000.001", "0", "-200", "200.0001", "close")
  command = each("check", "cut -o none", "draw -o none")
  with_design("staysail", () => {
    outcome = run_command("{command} design.sail --curve-marks {spacing}")
    expect outcome.exit_code == 2 and outcome.stdout == ""
    expect outcome.stderr.contains("--curve-marks")
    expect read_file("none") is none
  })
}

test "check refuses a file that isn't a usable design" with scenarios {
  with_jib(() => {
    expect run_command("check jib.json") == refused("jib.json: it isn't a sail design file")
    write_file("short.sail", (read_file_bytes("jib.sail") else [])[..100])
    expect run_command("check short.sail")
      == refused("short.sail: it's damaged or incomplete, as its checksum doesn't match")
    change_jib(`["jib 1", "upper"]`, `["jib 1", "foot"]`)
    expect run_command("check changed.sail")
      == refused("changed.sail: seam 1: jib 1/foot also has a hem, so it would get two allowances")
  })
}

test "cut reports, and writes the same file every time" with scenarios {
  with_jib(() => {
    expect run_command("cut jib.sail -o a.dxf") == CommandResult { stdout: jib_report.utf8_lossy() }
    first = read_file("a.dxf") else panic("it was written")
    expect first.count("POLYLINE\n8\nCUT\n") == 5
    expect first.count("LINE\n8\nMARK\n") == 2 * (5 + 4 + 3 + 2)
    expect run_command("cut jib.sail -o a.dxf").exit_code == 0
    expect read_file("a.dxf") == first
  })
}

test "a refused design leaves its older output alone" with scenarios {
  with_jib(() => {
    write_file("out", "older")
    change_jib(`["jib 1", "upper"]`, `["jib 1", "foot"]`)
    expect run_command("{each("cut", "draw")} changed.sail -o out").exit_code == 2
    expect read_file("out") == "older"
  })
}

test "an edge with both a hem and a seam can be packed, but not cut" with scenarios {
  with_design("twice", () => {
    write_file("a.dxf", "older")
    expect run_command("cut design.sail -o a.dxf")
      == refused("design.sail: seam 1: foot/top also has a hem, so it would get two allowances")
    expect read_file("a.dxf") == "older"
  })
}

test "a cutting file can't be given a second allowance" with scenarios {
  with_jib(() => {
    expect run_command("cut jib.sail -o a.dxf").exit_code == 0
    expect run_command("cut a.dxf -o b.dxf") == refused("a.dxf: it isn't a sail design file")
    expect read_file("b.dxf") is none
  })
}

test "cut leaves out a flagged panel, and says so in the file" with scenarios {
  with_jib(() => {
    expect run_command("cut jib.sail --roll 850 -o a.dxf").exit_code == 1
    file = read_file("a.dxf") else panic("it was written")
    expect file.starts_with("999\nDinghy jib\n999\nHELD BACK, too wide by 45 mm: jib 1\n0\n")
    expect file.count("POLYLINE\n8\nCUT\n") == 4 and not file.contains("\n1\njib 1\n")
  })
}

test "draw shows every panel, with those held back in red" with scenarios {
  with_jib(() => {
    change_jib("jib 1", "<foot> & tack")
    expect run_command("draw changed.sail --roll 850 -o a.svg").exit_code == 1
    picture = read_file("a.svg") else panic("it was written")
    expect picture.count("<polygon") == 2 * 5 and picture.count("#d02020") == 1
    expect picture.contains(">&lt;foot&gt; &amp; tack is held back: too wide by 45 mm</text>")
  })
}

test "pack writes the design that the JSON describes" with scenarios {
  with_jib(() => {
    expect design_reader.decode(read_file_bytes("jib.sail") else []) == source.parse(jib_json)
  })
}

test "pack refuses what it can't read, and writes nothing" with scenarios {
  with_jib(() => {
    write_file("bad.json", jib_json.replace(`"kind": "lap"`, `"kind": "glue"`))
    expect run_command("pack bad.json -o x") == refused(`bad.json: no seam kind is named "glue"`)
    expect run_command("pack absent -o x") == refused("absent: no such file or folder")
    expect read_file("x") is none
  })
}

test "an output never replaces the input" with scenarios {
  with_jib(() => {
    expect run_command("pack jib.json -o ./jib.json")
      == refused("the output would overwrite the input")
    expect read_file_bytes("jib.json") == jib_json

    design = read_file_bytes("jib.sail")
    expect run_command("{each("cut", "draw")} jib.sail -o jib.sail")
      == refused("the output would overwrite the input")
    expect read_file_bytes("jib.sail") == design
  })
}

test "a slip after -o destroys no source and no design" with scenarios {
  with_jib(() => {
    write_file("other.json", "\n  " + design_file("rounded.json"))
    expect run_command("pack other.json -o other.sail") == CommandResult {}
    (command, out) = each(
      ("cut jib.sail", "other.json"),
      ("pack jib.json", "other.json"),
      ("draw jib.sail", "other.sail"),
    )
    before = read_file_bytes(out)
    outcome = run_command("{command} -o {out}")
    expect outcome.exit_code == 2 and outcome.stdout == "" and outcome.stderr.contains("overwrite")
    expect read_file_bytes(out) == before
  })
}

table Writer | line: Str {
  pack       | "pack small.json"
  cut        | "cut small.sail"
  draw       | "draw small.sail"
}

// `template` is how an ASCII character is written, with `?` in its place.
table Writing | mark: [u8]         | template: [u8] {
  plain       | []                 | ['?']
  utf8        | [0xEF, 0xBB, 0xBF] | ['?']
  utf16_le    | [0xFF, 0xFE]       | ['?', 0]
  utf16_be    | [0xFE, 0xFF]       | [0, '?']
  utf32_le    | [0xFF, 0xFE, 0, 0] | ['?', 0, 0, 0]
  utf32_be    | [0, 0, 0xFE, 0xFF] | [0, 0, 0, '?']
}

table Start | text: Str {
  brace     | "\{"
  object    | "\{\"name\": "
  magic     | "SAIL"
  design    | "SAILS \{"
  near      | "SAI"
  list      | "[\{"
  dxf       | "999\n\{"
  nothing   | ""
}

// Runs a command whose output is already there, and checks that it's either kept or replaced.
fn check_overwrite(writer: Writer, out: Str, older: [u8], is_kept: Bool) {
  scenarios.run(main, autostart: false, () => {
    write_file("small.json", design_file("rounded.json"))
    expect run_command("pack small.json -o small.sail") == CommandResult {}
    fresh = run_command("{writer.line} -o fresh")
    write_file(out, older)
    outcome = run_command("{writer.line} -o {out}")
    if is_kept {
      expect outcome.exit_code == 2 and outcome.stdout == ""
      expect outcome.stderr.contains("overwrite") and read_file_bytes(out) == older
    } else {
      expect outcome == fresh and read_file_bytes(out) == read_file_bytes("fresh")
    }
  })
}

type Blank = Int where 0 <= it <= 3
type Ending = Int where 0 <= it <= 2

test "whatever its name, a source is never replaced, and a design only by pack" (
  writer: Writer,
  writing: Writing?,
  blanks: List<Blank>,
  start: Start,
  ending: Ending,
) with scenarios {
  text = blanks.map(blank => [" ", "\t", "\n", "\r"][blank]).join("") + start.text
  form = writing else Writing.plain
  older = concat([form.mark, text.bytes.flat_map(byte => form.template.replace("?", [byte]))])
  is_kept = start is :brace | :object or (older.starts_with("SAIL") and writer != :pack)
  check_overwrite(writer, ["a.json", "a.sail", "a.dxf"][ending], older, is_kept)
}

test "a design, or a source after any amount of white space, is known by how it begins"
    with scenarios {
  writer = each(Writer.all)
  check_overwrite(writer, "a", "SAIL", writer != :pack)
  check_overwrite(writer, "a", " SAIL", false)
  check_overwrite(writer, "a", " ".repeat(100_000) + "\{", true)
  check_overwrite(writer, "a", " ".repeat(100_000) + "x\{", false)
}

test "whatever fails, an output is whole or absent" with scenarios {
  with_jib(() => check_all_or_nothing(each("pack jib.json -o new", "cut jib.sail -o new")))
}
