// These tests run the real main on a simulated machine.
import server/scenarios {
  CommandResult, check_all_or_nothing, read_file, read_file_bytes, run_command, write_file,
}
import ./design_reader

const jib_json: [u8] = embed "../examples/jib.json"

// Runs a test's commands on a machine that has the example, as jib.json and jib.sail.
fn with_jib(scene: fn()) {
  scenarios.run(main, autostart: false, () => {
    write_file("jib.json", jib_json)
    expect run_command("pack jib.json -o jib.sail") == CommandResult {}
    scene()
  })
}

fn refused(message: Str) -> CommandResult {
  CommandResult { exit_code: 2, stderr: "sailcheck: {message}\n" }
}

test "pack writes the design that the JSON describes" with scenarios {
  with_jib(() => {
    expect design_reader.decode(read_file_bytes("jib.sail") else []) == source.parse(jib_json)
  })
}

test "pack refuses what it can't read, and writes nothing" with scenarios {
  with_jib(() => {
    write_file("bad.json", jib_json.replace(`"kind": "lap"`, `"kind": "glue"`))
    expect run_command("pack bad.json -o x") == refused(`bad.json: no seam kind is named "glue"`)
    expect run_command("pack absent -o x") == refused("absent: no such file or folder")
    expect read_file("x") is none
  })
}

test "an output never replaces the input" with scenarios {
  with_jib(() => {
    expect run_command("pack jib.json -o ./jib.json")
      == refused("the output would overwrite the input")
    expect read_file_bytes("jib.json") == jib_json
  })
}

test "whatever fails, an output is whole or absent" with scenarios {
  with_jib(() => check_all_or_nothing("pack jib.json -o new.sail"))
}
