// What the command refuses as bad input, and what it says.
import server/scenarios { CommandResult, read_file, run_command, write_file }
import ../main {
  command, is_nothing_saved, made_up_glasses, real_glasses, refusal, saved_lens, with_lens,
}
import ../samples { made_up_triplet, objective_text, rough_triplet, singlet_text }

test "a mistake names its file" with scenarios {
  with_lens("pupil 0", () => {
    expect run_command(command)
      == refusal(`in.lens: line 1: pupil has to be a number over 0, and not "0"`)
    expect run_command("gone -c glasses.csv -o out") == refusal("gone: no such file or folder")
    write_file("glasses.csv", "{made_up_glasses}bad,1,2,3")
    expect run_command(command) == refusal(`glasses.csv: glass "bad": expected nF >= nd >= nC > 1`)
  })
}

test "a maximum that's repeated or under 0 is refused" with scenarios {
  with_lens(objective_text.replace("N-BK7 32", "N-BK7 32 max=10 max=12"), real_glasses, () => {
    expect run_command(command) == refusal("in.lens: line 3: max is given twice")
    write_file("in.lens", "max-glass -1\n{objective_text}")
    expect run_command(command)
      == refusal(`in.lens: line 1: max-glass has to be a number that's 0 or more, and not "-1"`)
  })
}

test "a requirement that's repeated or out of range is refused" with scenarios {
  with_lens(rough_triplet("fields 0 14 20\nmin-light 100.5"), real_glasses, () => {
    expect run_command(command)
      == refusal(`in.lens: line 3: min-light has to be a number from 0 to 100, and not "100.5"`)
    write_file("in.lens", rough_triplet("fields 0 14 20\nmax-length 60\nmax-length 70"))
    expect run_command(command) == refusal("in.lens: line 4: max-length is given twice")
  })
}

test "a grid that's out of range, too fine or not a number is refused" with scenarios {
  with_lens(objective_text, real_glasses, () => {
    spacing = each("0", "0.0000015", "10.5", "10.000001", "-0.1", "1e-7", "fine", "nan")
    result = run_command("{command} --grid {spacing}")
    expect result.exit_code == 2 and result.stdout == "" and result.stderr.contains("--grid")
    expect is_nothing_saved()
  })
}

test "a design that can't be made is refused" with scenarios {
  with_lens(singlet_text.replace("4.00", "1.5"), () => {
    expect run_command(command) == refusal(
      "in.lens: surface 1: the crown after it is 0.489795 mm thick at the rim, which is under its minimum of 1 mm"
    )
    write_file("in.lens", singlet_text.replace("-50", "-9"))
    expect run_command(command)
      == refusal("in.lens: surface 2: the radius has to be larger than the aperture")
    write_file("in.lens", singlet_text.replace("-50", each("-50", "50")) + "\nfocal-length -100")
    expect run_command(command) == refusal(
      "in.lens: a focal length under 0 is only for a lens that relays an image, and this one doesn't"
    )
    write_file("in.lens", singlet_text.replace("0 2", "20") + "\nsurface flat 1 air 1")
    expect run_command(command).stderr.contains("of 381 rays, 0 arrived, 381 were blocked and 0")
  })
}

test "a lens that starts over a maximum is refused, whether it's marked or locked" with scenarios {
  with_lens("{objective_text}max-glass 7.999", real_glasses, () => {
    run = command + each("", " --steps 0")
    expect run_command(run) == refusal(
      "in.lens: surface 1: the N-BK7 after it is 8 mm thick, which is over its maximum of 7.999 mm"
    )
    write_file("in.lens", objective_text.replace("F2 32", "F2 32 max=4") + "max-glass 12")
    expect run_command(run) == refusal(
      "in.lens: surface 2: the F2 after it is 5 mm thick, which is over its maximum of 4 mm"
    )
    write_file("in.lens", objective_text.replace("390* air 32", "390 air 32 max=389"))
    expect run_command(run) == refusal(
      "in.lens: surface 3: the air after it is 390 mm thick, which is over its maximum of 389 mm"
    )
    expect is_nothing_saved()
  })
}

test "a lens that's dark because no beam could be aimed says so" with scenarios {
  // The stop is at the focus, so only light along the axis goes through its center.
  text = "pupil 4\nfields 10\nsurface flat 3 crown 10\nsurface -32 64 air 10\n"
  counts = "in.lens: there's no picture to measure: of 381 rays, 0 arrived, 381 were blocked"
    + " and 0 were totally reflected"
  with_lens("{text}surface flat 5 air 5 stop", () => {
    expect run_command(command)
      == refusal("{counts}, and none was found through the center of the stop")
    write_file("in.lens", "{text}surface flat 5 air 5")
    expect run_command(command + each("", " --steps 0")) == refusal(counts)
  })
}

test "a lens with a dark field is refused, and nothing is saved" with scenarios {
  with_lens(made_up_triplet.replace("0 20 14", "0 35"), () => {
    expect run_command("{command} --steps 8") == refusal(
      "in.lens: no ray arrives at 35°. Run with --steps 0 to see where the rays are lost"
    )
    expect is_nothing_saved()
  })
}

test "a refusal names every dark field, and no other" with scenarios {
  (fields, dark) = each(("0 20 35", "35°"), ("0 36 20 35", "36°, 35°"), ("35.50 0", "35.5°"))
  with_lens(rough_triplet("fields {fields}"), real_glasses, () => {
    expect run_command(command + each("", " --steps 1", " --rounds 0")) == refusal(
      "in.lens: no ray arrives at {dark}. Run with --steps 0 to see where the rays are lost"
    )
  })
}

const biconvex_text = """
  pupil 10
  fields 0 2
  surface 60* 4* N-BK7 8
  surface -300* 92* air 8

  """

// Expects a run to end like this, with its inputs as they were.
fn expect_turned_away(text: Str, catalog: Str, arguments: Str, result: CommandResult) {
  with_lens(text, catalog, () => {
    expect run_command(arguments) == result
    expect is_nothing_saved()
      and read_file("in.lens") == text
      and read_file("glasses.csv") == catalog
  })
}

test "a rim that starts too thin is refused, though it's marked" with scenarios {
  message = "in.lens: surface 1: the N-BK7 after it is 0.857589 mm thick at the rim,"
    + " which is under its minimum of 1 mm"
  expect_turned_away(biconvex_text.replace("4*", "1.5*"), real_glasses, command, refusal(message))
}

test "a focal length under 0 is refused for a lens that relays no image" with scenarios {
  message = "in.lens: a focal length under 0 is only for a lens that relays an image,"
    + " and this one doesn't"
  expect_turned_away("{biconvex_text}focal-length -97\n", real_glasses, command, refusal(message))
}

test "a glass that isn't in the catalog is refused, though it's marked" with scenarios {
  text = biconvex_text.replace("N-BK7", "N-SF6*")
  message = `in.lens: line 3: "N-SF6" isn't in the catalog`
  expect_turned_away(text, made_up_glasses, command, refusal(message))
}

test "an output folder that's the prescription itself is left alone" with scenarios {
  result = CommandResult { exit_code: 3, stderr: "sharpen: in.lens: it isn't a folder\n" }
  expect_turned_away(biconvex_text, real_glasses, "in.lens -c glasses.csv -o in.lens", result)
}

test "an earlier result is refused as the input to its own folder" with scenarios {
  with_lens(biconvex_text, real_glasses, () => {
    write_file("out/improved.lens", biconvex_text)
    expect run_command("out/improved.lens -c glasses.csv -o out")
      == refusal("out/improved.lens is an input, so choose another folder for --out")
    expect saved_lens() == biconvex_text and read_file("glasses.csv") == real_glasses
    expect read_file("out/spots.svg") is none
  })
}
