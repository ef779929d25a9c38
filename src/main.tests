// These tests run the real main on a simulated machine. Their colour codes were worked out by a
// separate program, from Airy's formula.
import codec
import server/scenarios {
  CommandResult, check_all_or_nothing, check_concurrent, read_file, read_file_bytes, run_command,
}
import ./channels { expect_within_one_level }
import ./colour { Colour }
import ./materials { index_of }
import ./model

const dichroic = "--film 2.3 --layers 1.46:1.6x --repeat 8 --below 1.52"
const two_gaps = "--film 1 --layers 1.5:1000,1:1x --above 1.5 --below 1.5 --angle 60"

const too_many = "--layers and --repeat make more than 100 layers, counting the film"
const too_thick = "index × thickness adds up to more than 20,000 nm over the stack's layers"
const too_bright = "--exposure can't be above 10,000 in transmitted light"

// A soap film, from 0 to 1,180 nm in steps of 20. At 580 nm, the separate program has a blue of
// 230.4998, which is too near a tie to say which way it rounds. This one rounds it up.
const soap_chart = """
  #000000 #4b586a #8ba0ba #bdd3eb #e2f3ff #f8fff6 #fff8ce #fcdc88 #e8ab0e #c36338
  #88009c #0042db #0095fc #00ceff #80f2e6 #c4ffaf #f2fa5c #ffdf00 #ffae6c #ff6ab8
  #de1ce9 #944dfc #0095f5 #00cbd3 #00ed9c #5cfa61 #c3f35e #fbda95 #ffb2c8 #ff83e7
  #ff65ee #d474e0 #869ec1 #00c49a #00dd83 #00e891 #86e5b2 #cbd5ce #f3bddc #ffa4da
  #ff93ca #ee94b3 #caa3a1 #9bb8a0 #69c9af #4fd3c1 #6bd6ce #98d1d1 #bfc7c9 #dbbabc
  #eaaeaf #eca7ab #e2a9b1 #ceb0bc #b4bbc6 #9bc5ca #8acbc8 #8dccc0 #9fc9b7 #b6c2b2
  """

table Refusal  | arguments: Str                   | message: Str {
  no_film      | ""                               | "--film is needed"
  low_film     | "--film 0.999"                   | "--film: is below 1"
  low_above    | "--film 1.3 --above 0"           | "--above: is below 1"
  low_below    | "--film 1.3 --below -2"          | "--below: is below 1"
  huge_index   | "--film 1e300"                   | "--film: is above 1,000,000"
  not_a_number | "--film nan"                     | "--film has to be a number, such as 0.5 or 1e-8"
  backwards    | "--film 1.3 --from 5 --to 4.999" | "--to is less than --from"
  past_the_end | "--film 1.33 --from 1180.001"    | "--to is less than --from"
  negative     | "--film 1.3 --from -1"           | "--from: can't be negative"
  no_steps     | "--film 1.3 --steps 0"           | "--steps must be 1 to 1000000000"
  no_columns   | "--film 1.3 --columns 0"         | "--columns must be 1 to 1000000000"
  no_size      | "--film 1.3 --size 0"            | "--size must be 1 to 1000000000"
  no_exposure  | "--film 1.3 --exposure 0"        | "--exposure: has to be above 0"
  no_repeats   | "--film 1.3 --repeat 0"          | "--repeat must be 1 to 100"
  many_repeats | "--film 1.3 --to 1 --repeat 101" | "--repeat must be 1 to 100"
  part_repeat  | "--film 1.3 --repeat 1.5"        | "--repeat has to be an integer"
  other_light  | "--film 1.3 --light both"        | "--light has to be one of reflected, transmitted"
  edge_on      | "--film 1.3 --angle 90"          | "--angle: has to be at least 0 and less than 90"
}

type Few = Int where 1 <= it <= 7
type ExtraNanometres = Int where 0 <= it <= 300
type EdgeOnHundredths = Int where 130 <= it <= 200
type EdgeOnNanometres = Int where 500 <= it <= 2500
type AcceptedDecades = Int where 0 <= it <= 4
type RefusedDecades = Int where 5 <= it <= 18

fn with_tool(scene: fn()) {
  scenarios.run(main, autostart: false, files: [("chart.ppm", "an earlier chart")], scene)
}

fn run_chart(arguments: Str) -> CommandResult { run_command("--out chart.ppm {arguments}") }

// What a run that succeeds prints, given all of the table's rows without their padding.
fn printed_table(rows: [Text]) -> CommandResult {
  var stdout = "thickness_nm  colour\n"
  for row in rows { stdout.add("{row.pad_start(21)}\n") }
  CommandResult { stdout }
}

fn expect_table(arguments: Str, rows: [Text]) {
  with_tool(() => { expect run_chart(arguments) == printed_table(rows) })
}

fn expect_refused(arguments: Str, message: Str) {
  with_tool(() => {
    expect run_chart(arguments)
      == CommandResult { exit_code: 2, stderr: "thinfilm: {message} (see --help)\n" }
    expect read_file("chart.ppm") == "an earlier chart"
  })
}

// The request is accepted, and its one swatch is within a level of these.
fn expect_swatch_near(arguments: Str, true_levels: [F64]) {
  with_tool(() => {
    outcome = run_chart("{arguments} --size 1")
    expect outcome.exit_code == 0
    code = codec.from_hex(outcome.stdout.trim().last_bytes(6)) else panic("no colour code")
    expect_within_one_level(Colour { red: code[0], green: code[1], blue: code[2] }, true_levels)
  })
}

fn expect_image_matches_table(arguments: Str, steps: Int, size: Int) {
  outcome = run_chart("--film 1.33 {arguments}")
  expect outcome.exit_code == 0
  listed: List<Text> = outcome.stdout.lines()[1..].map(line => "{line.last_bytes(7)}")
  expect listed.size == steps
  expect swatch_codes(read_file_bytes("chart.ppm") else panic("no image"), size) == listed
}

// Finds the swatches as a viewer would, without the code's layout. Each has the outline above its
// top left pixel and to the left of it. Returns their colour codes in reading order.
fn swatch_codes(image: [u8], size: Int) -> List<Text> {
  after_magic = image.strip_prefix("P6\n") else panic("not a PPM")
  (dimensions, some(rest)) = after_magic.cut('\n') else panic("no dimensions")
  [width, height] = dimensions.split(' ').filter_map(word => word.to_int()) else panic("not two")
  pixels = rest.strip_prefix("255\n") else panic("not 8 bits")
  expect pixels.size == 3 * width * height

  codes = List.filled_by(width * height, at => "#{codec.hex(pixels[3 * at..3 * at + 3])}")
  var found = List<Text>()
  for at in width + 1..codes.size {
    if [at - 1, at - width, at - width - 1].all(beside => codes[beside] == "#484848") {
      for y in 0..size {
        for x in 0..size { expect codes[at + y * width + x] == codes[at] }
      }

      found.push(codes[at])
    }
  }

  found
}

// Each 130 nm of this gap lets through about a tenth as much, so the swatch stays in sight at an
// exposure of 10 to the power of `decades`.
fn gap_thickness(decades: Int, extra: ExtraNanometres) -> Int { 130 * decades + 100 + extra }

fn gap_request(decades: Int, extra: ExtraNanometres) -> Text {
  "--film 1 --above 1.5 --below 1.5 --angle 60 --at {gap_thickness(decades, extra)} "
    + "--light transmitted --exposure 1e{decades}"
}

// Ten times nearer to edge-on, a film's lines are a tenth as wide, so ten times the exposure gives
// the same colour. That lets the model stay at 89.99°, where its samples can follow them.
fn edge_on_request(decades: Int, index: EdgeOnHundredths, thickness: EdgeOnNanometres) -> Text {
  "--film {index_of(index)} --angle {90 - 0.01 / 10.0.powi(decades - 2)} --at {thickness} "
    + "--light transmitted --exposure 1e{decades}"
}

// ---- Colours ----

test "the table gives each thickness and its colour" with scenarios {
  expect_table("--film 1.33 --to 300 --steps 4 --exposure 1", [
    "0.000  #000000",
    "100.000  #4c4f4b",
    "200.000  #26002c",
    "300.000  #3a4f33",
  ])
}

test "the default chart has a soap film's colours" with scenarios {
  codes = soap_chart.words().list()
  expect_table("--film 1.33 --size 1", List.filled_by(60, at => "{20 * at}.000  {codes[at]}"))
}

test "the media and the angle reach the colours" with scenarios {
  film = "--film 2.4 --above 1.33 --below 1.5 --angle 40 --exposure 1"
  expect_table("{film} --from 150 --to 250 --steps 2", ["150.000  #006889", "250.000  #4e3287"])
}

test "a single film's two colours are complementary" with scenarios {
  expect_table("--film 2.3 --at 700 --exposure 1", ["700.000  #9b8989"])
  expect_table("--film 2.3 --at 700 --exposure 1 --light transmitted", ["700.000  #d6e1e1"])
}

test "dichroic glass reflects a strong colour" with scenarios {
  expect_table("{dichroic} --from 60 --to 70 --steps 3", [
    "60.000  #f7ff91",
    "65.000  #fff055",
    "70.000  #ffb64e",
  ])
}

test "dichroic glass passes a strong colour" with scenarios {
  range = "--from 50 --to 80 --steps 4"
  expect_table("{dichroic} --angle 45 --light transmitted {range}", [
    "50.000  #f6d100",
    "60.000  #c6007f",
    "70.000  #0055f2",
    "80.000  #00def5",
  ])
}

test "fixed and multiple thicknesses mix, at an angle and an exposure" with scenarios {
  stack = "--film 1.38 --layers 2.1:120,1.7:0.5x --below 1.52 --angle 30 --exposure 4"
  expect_table("{stack} --from 50 --to 200 --steps 3", [
    "50.000  #69529a",
    "125.000  #34336b",
    "200.000  #b6b483",
  ])
}

test "a repeated film is a thicker one, and is only brightened if that's asked for" with scenarios {
  expect_table("--film 1.33 --repeat 2 --to 150 --steps 4", [
    "0.000  #000000",
    "50.000  #4c4f4b",
    "100.000  #26002c",
    "150.000  #3a4f33",
  ])
  expect_table("--film 1.33 --repeat 100 --from 1 --steps 1", ["1.000  #4c4f4b"])
  expect_table("--film 1.33 --repeat 2 --from 50 --steps 1 --exposure 12.968", ["50.000  #f8fff6"])
  expect_table("--film 1.33 --repeat 1 --from 100 --steps 1", ["100.000  #f8fff6"])
}

test "where no light gets through, the swatch is black at any accepted exposure" with scenarios {
  (coating, first, last) = each(
    ("--film 1.33", 0, 1180),
    ("--film 1.33 --from 250 --to 250", 250, 250),
    ("--film 2.3 --layers 1.46:1.6x --repeat 3", 0, 1180),
    ("--film 1 --below 2 --from 1e5 --to 1e6", 100_000, 1_000_000),
  )

  view = "--above 1.5 --angle 60 --light transmitted --exposure {each("1e-300", "1", "10000")}"
  expect_table("{coating} {view} --steps 2", ["{first}.000  #000000", "{last}.000  #000000"])
}

test "a single film past the fade is grey in transmitted light" with scenarios {
  expect_table("--film 2 --light transmitted --at 10000.001,1e6", [
    "10000.001  #e7e7e7",
    "1000000.000  #e7e7e7",
  ])
}

// ---- Ranges and lists ----

test "a range that's given only its start ends at 1,180 nm, and -o is --out" with scenarios {
  with_tool(() => {
    outcome = run_command("--film 1.47 --below 1.33 --angle 70 --from 1080 --steps 4 -o oil.ppm")
    expect outcome == printed_table([
      "1080.000  #dcf3f1",
      "1113.333  #e7f1f1",
      "1146.667  #f3eced",
      "1180.000  #f9e8e9",
    ])
    expect read_file_bytes("oil.ppm") is not none
  })
}

test "an index of exactly one, and a range with no length, are accepted" with scenarios {
  expect_table("--film 1 --from 7 --to 7 --steps 1", ["7.000  #000000"])
}

test "listed thicknesses are shown thinnest first, however they're written" with scenarios {
  list = each("0,100,300,1500.25", "1500.25,300,100,0", "3e2,0,1500.2500,100.0")
  expect_table("--film 1.33 --at {list}", [
    "0.000  #000000",
    "100.000  #f8fff6",
    "300.000  #c4ffaf",
    "1500.250  #c8bcbc",
  ])
}

test "a thickness that's listed twice is shown twice" with scenarios {
  list = each("120,120,410", "120,410,120")
  expect_table("--film 1.47 --below 1.33 --angle 30 --exposure 8 --columns 2 --at {list}", [
    "120.000  #b7b09a",
    "120.000  #b7b09a",
    "410.000  #807db5",
  ])
}

test "a list works for a stack in transmitted light" with scenarios {
  expect_table("{dichroic} --light transmitted --at 50,57.5,70", [
    "50.000  #fe8300",
    "57.500  #7f00b8",
    "70.000  #00c1f6",
  ])
}

test "a second --at replaces the first" with scenarios {
  expect_table("--film 2.5 --layers 1.5:13000 --at 100,900 --at 200", ["200.000  #b26d82"])
  expect_table("--film 1.33 --at 900 --at 410,3e2,120,410", [
    "120.000  #fff8ce",
    "300.000  #c4ffaf",
    "410.000  #be25f6",
    "410.000  #be25f6",
  ])
}

test "a range's own list gives the same table and image as the range" with scenarios {
  options = each("--film 1.33", "--film 1.47 --above 1.1 --angle 30 --exposure 3", dichroic)
  light = each("reflected", "transmitted")
  with_tool(() => {
    request = "{options} --light {light} --columns 3 --size 2"
    ranged = run_chart("{request} --from 40 --to 140 --steps 4")
    expect ranged.exit_code == 0
    expect run_command("{request} --at 106.667,40,140,73.333 --out listed.ppm") == ranged
    expect read_file_bytes("listed.ppm") == read_file_bytes("chart.ppm")
  })
}

// ---- The default exposure ----

test "with no exposure given, the chart is brightened" with scenarios {
  expect_table("--film 1.33 --from 100 --to 300 --steps 2", [
    "100.000  #f8fff6",
    "300.000  #c4ffaf",
  ])
}

test "a coating on silicon at a steep angle is brightened until its peak is white" with scenarios {
  expect_table("--film 1.38 --below 3.5 --angle 73 --to 200 --steps 3", [
    "0.000  #fafafa",
    "100.000  #f4dfb7",
    "200.000  #dcfafe",
  ])
}

test "a single film is only brightened in reflected light" with scenarios {
  expect_table("--film 1.33 --light transmitted --to 300 --steps 3", [
    "0.000  #ffffff",
    "150.000  #f7fafe",
    "300.000  #faf6fb",
  ])
  expect_table("--film 1.33 --light transmitted --exposure 0.2 --steps 1", ["0.000  #7c7c7c"])
  expect_table("--film 1.33 --light reflected --from 100 --steps 1", ["100.000  #f8fff6"])
}

// ---- The limit on exposure ----

test "reflected light may be brightened any number of times" with scenarios {
  expect_table("--film 1.0001 --exposure 5e7 --from 100 --to 300 --steps 2", [
    "100.000  #9eadba",
    "300.000  #003fa8",
  ])
  expect_table("--film 1.33 --exposure 1e300 --at 0,100", ["0.000  #000000", "100.000  #ffffff"])

  faint = "--film 1.5001 --layers 1.5:1x --repeat 2 --above 1.5 --below 1.5"
  expect_table("{faint} --light reflected --exposure 1e7 --at 200,300", [
    "200.000  #100c3d",
    "300.000  #7d4200",
  ])
}

test "transmitted light may be brightened 10,000 times" with scenarios {
  request = "{two_gaps} --light transmitted --at 600,650,750 --exposure {each("10000", "1e4")}"
  expect_table(request, ["600.000  #ff9a00", "650.000  #b56500", "750.000  #502800"])
  expect_table("--film 1.33 --light transmitted --exposure 10000 --steps 1", ["0.000  #ffffff"])
}

test "light that tunnels has its true colour, at any exposure that's accepted" (
  decades: AcceptedDecades,
  extra: ExtraNanometres,
) with scenarios {
  gap = Coating { film: Film { index: 1, media: Media { above: 1.5, below: 1.5, angle: 60 } } }
  thickness = F64(gap_thickness(decades, extra))
  expected = model.coating_levels(gap, thickness, :transmitted, 2, exposure: 10.0.powi(decades))
  expect_swatch_near(gap_request(decades, extra), expected)
}

test "light in narrow lines has its true colour, at any exposure that's accepted" (
  index: EdgeOnHundredths,
  thickness: EdgeOnNanometres,
) with scenarios {
  set_time_limit(120s)
  coating = Coating { film: Film { index: index_of(index), media: Media { angle: 89.99 } } }
  expected = model.coating_levels(coating, F64(thickness), :transmitted, 1000, exposure: 100)
  for decades in 2..=4 {
    expect_swatch_near(edge_on_request(decades, index, thickness), expected)
  }
}

test "transmitted light is refused just past 10,000, for any coating or selection" with scenarios {
  coating = each("--film 1.33", dichroic)
  thicknesses = each("--to 300 --steps 2", "--at 100,200")
  exposure = each("10000.001", "10000.000000000002", "1e300")
  expect_refused("{coating} --exposure {exposure} --light transmitted {thicknesses}", too_bright)
}

test "transmitted light that's too dim to work out is refused, and not brightened" with scenarios {
  request = each(
    "{two_gaps} --at 1500 --exposure 6e10",
    "--film 1.99 --angle 89.99999995791 --at 2193 --exposure 1e6",
  )

  expect_refused("{request} --light transmitted", too_bright)
}

// The limit is there for the requests in these two tests. Without it, some get false colours.
test "light that tunnels is refused at any exposure past the limit" (
  decades: RefusedDecades,
  extra: ExtraNanometres,
) with scenarios {
  expect_refused(gap_request(decades, extra), too_bright)
}

test "light in narrow lines is refused at any exposure past the limit" (
  index: EdgeOnHundredths,
  thickness: EdgeOnNanometres,
) with scenarios {
  for decades in 5..=11 {
    expect_refused(edge_on_request(decades, index, thickness), too_bright)
  }
}

// ---- The limits on a stack ----

test "there may be 100 layers in all, and no more" with scenarios {
  expect_table("--film 1 --layers 1:1x --repeat 50 --steps 1", ["0.000  #000000"])
  expect_table("--film 1 --layers 1:0{",1:0".repeat(98)} --steps 1", ["0.000  #000000"])
  expect_refused("--film 2.3 --layers 1.46:1x --repeat 51 --to 10 --steps 2", too_many)
  expect_refused("--film 1 --layers 1:0{",1:0".repeat(99)} --steps 1", too_many)
}

test "a stack is refused just past 20,000 nm, but a single film isn't" with scenarios {
  expect_table("--film 1.25 --repeat 100 --from 160 --steps 1", ["160.000  #2b2b2b"])
  expect_refused("--film 1.25 --repeat 100 --from 160.001 --steps 1", too_thick)
  expect_refused("--film 1.25 --repeat 100 --to 160.001 --steps 2", too_thick)
  expect_table("--film 1.25 --repeat 1 --from 1e6 --to 1e6 --steps 1 --exposure 1", [
    "1000000.000  #2b2b2b",
  ])
}

test "a single film may be listed at any thickness" with scenarios {
  expect_table("--film 1.25 --exposure 1 --at 9e15,1e6", [
    "1000000.000  #2b2b2b",
    "9000000000000000.000  #2b2b2b",
  ])
}

test "the limit on thickness counts multiples and layers of no thickness" with scenarios {
  expect_refused("--film 1 --layers 2:1000x --to 10", too_thick)
  expect_refused("--film 2 --layers 1:0 --to 10000.001", too_thick)
  expect_refused("--film 1e6 --layers 1e6:9e15x --to 9e15", too_thick)
  expect_table("--film 1 --layers 1e6:9e15x --steps 1", ["0.000  #000000"])
}

test "the limit on thickness is for the thickest swatch that's shown" with scenarios {
  stack = "--film 2.5 --layers 1.5:13000 --from 200"
  expect_table("{stack} --steps 1", ["200.000  #b26d82"])
  expect_refused("{stack} --to 200.001 --steps 2", too_thick)
  expect_refused(dichroic, too_thick)  // The default range takes it to 1,180 nm.
}

test "the limit on thickness is for the thickest that's listed, wherever it comes" with scenarios {
  stack = "--film 2.5 --layers 1.5:13000"
  expect_table("{stack} --at 200", ["200.000  #b26d82"])
  expect_refused("{stack} --at {each("100,200.001", "200.001,100", "0,200.001,100")}", too_thick)
}

// ---- Other refusals, and the help ----

test "a bad request is refused before anything is written" with scenarios {
  refusal = each(Refusal.all)
  expect_refused(refusal.arguments, refusal.message)
}

test "a refused request leaves no chart where there was none" with scenarios {
  request = each("--film 0.999", "--film 1.33 --from 1180.001", dichroic)
  with_tool(() => {
    expect run_command("{request} --out new.ppm").exit_code == 2
    expect read_file_bytes("new.ppm") is none
  })
}

test "a refusal names the range first, then the stack, then the exposure" with scenarios {
  request = "{dichroic} --light transmitted --exposure 1e5"
  expect_refused("{request} --repeat 51 --from 2000", "--to is less than --from")
  expect_refused("{request} --repeat 51", too_many)
  expect_refused(request, too_thick)
}

test "a bad list of layers is refused before anything is written" with scenarios {
  list = each("1.46:100,0.99:0", "", "1.46", "1.46:-1", "1.46:1.0001x")
  message = "--layers must be like 1.46:1.6x,2.1:120, with each index from 1 to 1,000,000, "
    + "and each thickness at least 0 with at most 3 decimal places"
  expect_refused("--film 2.3 --layers={list} --to 100 --steps 2", message)
}

test "a bad list of thicknesses is refused before anything is written" with scenarios {
  list = each("=", " ,", " 100,,300", " 100,200.0001", " 100,", " -1", " 100,-0.001", " 100x")
  message = "--at must be like 0,100,1500.25, "
    + "with each thickness at least 0 and given to at most 3 decimal places"
  expect_refused("--film 1.33 --at{list}", message)
}

test "a list is refused beside any part of a range, even its default" with scenarios {
  // The last two would also be refused for ending before they start.
  range = each("--from 0", "--to 1180", "--steps 60", "--steps 2", "--from 2000", "--from 9 --to 1")
  arguments = each("--at 100,200 {range}", "{range} --at 100,200")
  expect_refused("--film 1.33 {arguments}", "--at can't be used with --from, --to or --steps")
}

test "the help gives --at, the range's defaults and the limit on --exposure" with scenarios {
  with_tool(() => {
    help = run_command("--help").stdout.lines()
    (option, words) = each(
      ("--at LIST", "in place of --from, --to and --steps"),
      ("--from NM", "(0.000 by default)"),
      ("--to NM", "(1180.000 by default)"),
      ("--steps N", "(60 by default)"),
      ("--exposure FACTOR", "at most 10,000 in transmitted light"),
    )

    expect help.any(line => line.trim().starts_with(option) and line.contains(words))
  })
}

// ---- The image ----

test "the image has a swatch for each step, in the table's order" (
  steps: Few,
  columns: Few,
  size: Few,
) with scenarios {
  with_tool(() => {
    expect_image_matches_table("--steps {steps} --columns {columns} --size {size}", steps, size)
  })
}

test "the default chart's image has a swatch for each row of its table" with scenarios {
  with_tool(() => expect_image_matches_table("", steps: 60, size: 80))
}

test "an image with many rows or many columns matches its table" with scenarios {
  columns = each(1, 17, 299, 1000)
  with_tool(() => {
    expect_image_matches_table("--steps 300 --columns {columns} --size 2", steps: 300, size: 2)
  })
}

// ---- Saving ----

test "an image that can't be saved is an error, with no table" with scenarios {
  with_tool(() => {
    message = "thinfilm: \"missing/chart.ppm\": no such file or folder\n"
    expect run_command("--film 1.33 --steps 2 --out missing/chart.ppm")
      == CommandResult { exit_code: 1, stderr: message }
    expect read_file_bytes("missing/chart.ppm") is none
  })
}

test "whatever fails, the image is the old one or the new one" with scenarios {
  with_tool(() => check_all_or_nothing("--film 1.33 --steps 2 --size 2 --out chart.ppm"))
}

test "two runs that save the same chart at once don't spoil each other" with scenarios {
  chart = "--steps 2 --size 2 --out chart.ppm"
  with_tool(() => check_concurrent("--film 1.33 {chart}", "--film 2.4 {chart}"))
}
