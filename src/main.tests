// These tests run the real main on a simulated machine. Their colour codes were worked out by a
// separate program, from Airy's formula.
import server/scenarios { CommandResult, run_command }

fn with_tool(scene: fn()) { scenarios.run(main, autostart: false, scene: scene) }

test "the table gives each thickness and its colour" with scenarios {
  with_tool(() => {
    expected = """
      thickness_nm  colour
             0.000  #000000
           100.000  #4c4f4b
           200.000  #26002c
           300.000  #3a4f33

      """
    expect run_command("--film 1.33 --to 300 --steps 4") == CommandResult { stdout: expected }
  })
}

test "the media and the angle reach the colours" with scenarios {
  with_tool(() => {
    expected = """
      thickness_nm  colour
           150.000  #006889
           250.000  #4e3287

      """
    film = "--film 2.4 --above 1.33 --below 1.5 --angle 40"
    expect run_command("{film} --from 150 --to 250 --steps 2") == CommandResult { stdout: expected }
  })
}

table Refusal  | arguments: Str                   | message: Str {
  no_film      | ""                               | "--film is needed"
  low_film     | "--film 0.999"                   | "--film: is below 1"
  low_above    | "--film 1.3 --above 0"           | "--above: is below 1"
  low_below    | "--film 1.3 --below -2"          | "--below: is below 1"
  huge_index   | "--film 1e300"                   | "--film: is above 1,000,000"
  not_a_number | "--film nan"                     | "--film has to be a number, such as 0.5 or 1e-8"
  backwards    | "--film 1.3 --from 5 --to 4.999" | "--to is less than --from"
  negative     | "--film 1.3 --from -1"           | "--from: can't be negative"
  no_steps     | "--film 1.3 --steps 0"           | "--steps must be 1 to 1000000000"
  edge_on      | "--film 1.3 --angle 90"          | "--angle: has to be at least 0 and less than 90"
}

test "a bad request is refused before anything is written" with scenarios {
  refusal = each(Refusal.all)
  with_tool(() => {
    expect run_command(refusal.arguments)
      == CommandResult { exit_code: 2, stderr: "thinfilm: {refusal.message} (see --help)\n" }
  })
}

test "an index of exactly one, and a range with no length, are accepted" with scenarios {
  with_tool(() => {
    expect run_command("--film 1 --from 7 --to 7 --steps 1")
      == CommandResult { stdout: "thickness_nm  colour\n       7.000  #000000\n" }
  })
}
