// Where `draw -o` may save a picture, and what it leaves alone.
import file_details
import server/scenarios {
  CommandResult, check_all_or_nothing, read_file, read_file_bytes, run_command, write_file,
}
import ../samples
import ./tool { abutment_plan, refusal, screw_picture, spacer_plan, with_tool }

const not_a_picture = "--out would overwrite a file that isn't empty and doesn't begin with <svg"

test "draw prints or saves the same picture, and exits as check does" with scenarios {
  with_tool(() => {
    expect run_command("draw screw") == CommandResult { exit_code: 1, stdout: screw_picture }
    expect run_command("draw screw -o out.svg") == CommandResult { exit_code: 1 }
    expect read_file("out.svg") == screw_picture
    expect run_command("draw spacer").exit_code == 0
  })
}

const tight_plan = "surfaces a b\ncut 10 b from a 5 ±0.01\nneed a to b 5 ±0.005\n"

test "draw replaces an old picture, even if the plan doesn't pass" with scenarios {
  with_tool(() => {
    write_file("part.plan", tight_plan)
    write_file("old.svg", "<svg></svg>\n")
    expect run_command("draw part.plan -o old.svg") == CommandResult { exit_code: 1 }
    expect read_file("old.svg") == run_command("draw part.plan").stdout
  })
}

test "draw won't overwrite the plan, and gives 3 if it can't save" with scenarios {
  with_tool(() => {
    expect run_command("draw spacer -o ./spacer") == refusal("--out would overwrite the plan")
    expect read_file("spacer") == spacer_plan
    expect run_command("draw spacer -o missing/out.svg").exit_code == 3
  })
}

test "draw won't overwrite a plan that comes by standard input" with scenarios {
  with_tool(() => {
    plan = each(spacer_plan, tight_plan)
    write_file("part.plan", plan)
    result = run_command("draw - -o part.plan", input: plan)
    expect read_file("part.plan") == plan
    expect result == refusal("--out would overwrite the plan")
  })
}

test "however a plan is given, draw saves over a picture but not that plan" (sketch: samples.Sketch)
    with scenarios {
  text = samples.text_of(sketch.machinable_plan())
  with_tool(() => {
    write_file("plan", text)
    for source in ["plan", "./plan", "-"] {
      result = run_command("draw {source} -o plan", input: text)
      expect read_file("plan") == text
      expect result == refusal("--out would overwrite the plan")

      picture = run_command("draw {source}", input: text)
      for earlier in ["", picture.stdout[..], "<svg".pad_end(text.size, 'x')] {
        write_file("out", earlier)
        expect run_command("draw {source} -o out", input: text)
          == CommandResult { exit_code: picture.exit_code }
        expect read_file("out") == picture.stdout
      }
    }
  })
}

test "draw won't overwrite another plan" with scenarios {
  part = "surfaces a b\ncut 10 b from a 10 ±0.01\nneed a to b 10 ±0.05\n"
  report = """
    Untitled part
    Sizes are in millimeters.

    PASS: a to b
      + op 10  b v1 from a v0  10.000  ±0.010
      worst case  9.990 to 10.010
      allowed     9.950 to 10.050
      It has 0.040 to spare.

    1 requirement: 1 passing, 0 exceeding, 0 with no chain.

    """
  with_tool(() => {
    write_file("part.plan", part)
    write_file("other.plan", "surfaces a b\ncut 10 b from a 20 ±0.02\nneed a to b 20 ±0.05\n")
    result = run_command("draw other.plan -o part.plan")
    expect run_command("check part.plan") == CommandResult { exit_code: 0, stdout: report }
    expect result == refusal(not_a_picture)
  })
}

test "draw won't overwrite a plan that comes to it by way of solve" with scenarios {
  with_tool(() => {
    write_file("part.plan", abutment_plan)
    result = run_command("draw - -o part.plan", input: run_command("solve part.plan").stdout)
    expect read_file("part.plan") == abutment_plan
    expect result == refusal(not_a_picture)
  })
}

// Only `picture` begins as a picture does.
table Opening | text: Str {
  nothing     | ""
  picture     | "<svg"
  cut_off     | "<sv"
  capitals    | "<SVG"
  indented    | " <svg"
  marked      | "\u{feff}<svg"
  declared    | "<?xml version='1.0'?><svg"
  plan        | "// <svg\nsurfaces a b\n"
}

test "whatever a file holds, draw replaces it just if it's empty or a picture" (
  opening: Opening,
  rest: List<u8>,
) with scenarios {
  with_tool(() => {
    picture = run_command("draw spacer").stdout
    for earlier in [concat([opening.text]), concat([opening.text, rest])] {
      write_file("out", earlier)
      result = run_command("draw spacer -o out")
      if earlier.is_empty() or earlier.starts_with("<svg") {
        expect result == CommandResult {} and read_file("out") == picture
      } else {
        expect read_file_bytes("out") == earlier
        expect result == refusal(not_a_picture)
      }
    }
  })
}

test "a file that draw can't read is left alone, and gives 3" with scenarios {
  with_tool(() => {
    write_file("out", abutment_plan)
    scenarios.main_host().edit_disk(disk => {
      with FileControl, FileInfo, Fs, Disk = edit disk { file_details.chmod("out", 0o200) }
    })

    result = run_command("draw spacer -o out")
    scenarios.main_host().edit_disk(disk => {
      with FileControl, FileInfo, Fs, Disk = edit disk { file_details.chmod("out", 0o600) }
    })

    expect read_file("out") == abutment_plan
    expect result == CommandResult { exit_code: 3, stderr: "chains: \"out\": access is denied\n" }
  })
}

test "a bad plan leaves the last picture as it was" with scenarios {
  with_tool(() => {
    _ = run_command("draw screw -o out.svg")
    expect run_command("draw - -o out.svg", input: spacer_plan + "surfaces a\nsurfaces b")
      == refusal("line 5: `a` is listed twice")
    expect read_file("out.svg") == screw_picture
  })
}

test "whatever fails, no picture is left half written" with scenarios {
  with_tool(() => check_all_or_nothing("draw spacer -o out.svg"))
}
