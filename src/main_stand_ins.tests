// Runs the command with --without.
import random
import server/scenarios { CommandResult, run_command, write_file }
import ./crayons { Paint, Tub }
import ./drawings { Drawing, read_drawing }
import ./main {
  expect_nothing_saved, expect_sound_pages, refused, saved, sky, summary_of, summary_of_stripes,
  with_tool,
}
import ./printout { Wax, read_printout }

test "the help shows how to leave out crayons" with scenarios {
  with_tool(() => {
    expect run_command("--help").stdout.contains(`--without "peach,dark green"`)
  })
}

test "listing white or an unused crayon changes nothing" with scenarios {
  with_tool(() => {
    body = "<rect width='1' height='2' fill='red'/>"
    summary = "2 problems, and 0 shards already filled. Crayons: red, white.\n"
    expect summary_of("0 0 2 2", body) == summary
    (sheet, key) = (saved("sheet.svg"), saved("key.svg"))
    expect summary_of("0 0 2 2", body, "--without white,peach") == summary
    expect saved("sheet.svg") == sheet and saved("key.svg") == key
  })
}

test "an empty list or an unknown crayon is explained, and nothing is saved" with scenarios {
  with_tool(() => {
    (list, unknown) = each(("peach,salmon", "salmon"), ("", ""))
    expect run_command("flag.svg --without={list}") == refused(
      2,
      "--without: \"{unknown}\" isn't one of the crayons, which are black, blue, brown, dark blue, dark green, dark red, gray, green, lavender, light blue, light green, magenta, orange, peach, pink, purple, red, tan, turquoise, white, yellow",
    )
    expect_nothing_saved()
  })
}

test "a missing crayon's colors get the nearest that the class has" with scenarios {
  with_tool(() => {
    (fills, options, crayons) = each(
      ("darkgreen skyblue", `--without "dark green"`, "green, light blue"),
      (
        "navy yellow magenta",
        `--without "Dark Blue , darkblue" --without MAGENTA`,
        "blue, purple, yellow",
      ),
      ("#781818 #a80010", "--without darkred", "brown, red"),
      ("#a80010 blue", `--without "red,dark red"`, "blue, brown"),
      ("#cccccc blue #555555", "--without gray", "black, blue, white"),
    )
    stripes = fills.words().list()
    expect summary_of_stripes(stripes, options)
      == "{stripes.size} problems, and 0 shards already filled. Crayons: {crayons}.\n"
  })
}

test "with eight crayons, the sky stays blue, and each pale color keeps its hue" with scenarios {
  with_tool(() => {
    missing = "dark red,light green,dark green,turquoise,light blue,dark blue,lavender,magenta,pink,peach,tan,gray"
    fills = "skyblue lightgreen plum pink peachpuff tan".words().list()
    expect summary_of_stripes(fills, "--without '{missing}'")
      == "6 problems, and 0 shards already filled. Crayons: blue, brown, green, orange, purple, red.\n"
  })
}

test "a pale color whose usual stand-in is missing too gets the nearest" with scenarios {
  with_tool(() => {
    options = "--without turquoise,peach,orange,tan"
    expect summary_of_stripes(["turquoise", "peachpuff", "red"], options)
      == "3 problems, and 0 shards already filled. Crayons: blue, red, white.\n"
  })
}

test "a speck joins the neighbor whose crayon stands in for its own" with scenarios {
  with_tool(() => {
    speck = "<rect x='20' y='20' width='2' height='2' fill='darkgreen'/>"
    field = "<rect width='100' height='50' fill='green'/>"
    expect summary_of("0 0 100 100", "{field}{speck}", `--without "dark green"`)
      == "2 problems, and 0 shards already filled. Crayons: green, white.\nMore than one of the picture's colors became green.\n"
  })
}

test "a speck comes filled with its stand-in, even if it has no fill of its own" with scenarios {
  with_tool(() => {
    speck = "<rect x='20' y='20' width='2' height='2'/>"
    expect summary_of("0 0 100 100", "{sky}{speck}", "--without black")
      == "1 problem, and 1 shard already filled. Crayons: light blue.\n"
    expect read_printout(saved("sheet.svg")).shards.map(shard => shard.fill).sorted()
      == ["#969696", "none"]
  })
}

test "colors that now share a crayon only need one answer between them" with scenarios {
  with_tool(() => {
    options = `-p multiply --tables 9 --smallest 9 --without "dark green"`
    expect summary_of_stripes(["green", "red", "darkgreen"], options)
      == "3 problems, and 0 shards already filled. Crayons: green, red.\nThese choices allow 3 different problems, with 2 different answers.\nMore than one of the picture's colors became green.\n"
  })
}

test "the teacher is told when a stand-in disappears into the bare paper" with scenarios {
  with_tool(() => {
    body = "<rect width='1' height='2'/><rect x='2' width='1' height='2' fill='red'/>"
    expect summary_of("0 0 3 2", body, "--without black,gray")
      == "2 problems, and 0 shards already filled. Crayons: red, white.\nMore than one of the picture's colors became white.\n"
  })
}

fn one_color(missing: Str) -> CommandResult {
  refused(1, "without {missing}, the whole sheet would be one color")
}

test "a picture that stand-ins would erase is refused, and nothing is saved" with scenarios {
  with_tool(() => {
    square = "<rect x='20' y='20' width='50' height='50' fill='#ccc'/>"
    field = "<rect width='100' height='100' fill='green'/>"
    speck = "<rect x='20' y='20' width='2' height='2' fill='darkgreen'/>"
    line = "<rect x='50' y='10' width='0.15' height='80' fill='#ccc'/>"
    (body, list, named) = each(
      (line[..], "gray", "gray"),
      (square[..], "gray", "gray"),
      ("{field}{speck}"[..], "dark green", "dark green"),
      (
        "{speck}{square}<rect width='9' height='9'/>"[..],
        "tan,gray,dark green,black",
        "black and gray",
      ),
    )
    write_file("picture.svg", "<svg viewBox='0 0 100 100'>{body}</svg>")
    expect run_command("picture.svg --without '{list}'") == one_color(named)
    expect_nothing_saved()
  })
}

fn without(missing: [Wax]) -> Text { "--without '{missing.map(wax => wax.caption).join(",")}'" }

// White is never missing.
fn all_but(kept: [Wax]) -> List<Wax> { Wax.all.filter(wax => wax != :white and not kept.has(wax)) }

fn colored_crayons() -> List<Wax> { all_but([:black, :gray]) }

test "a strong color with no colored crayon left is explained, and nothing is saved"
    with scenarios {
  with_tool(() => {
    size = each(2, 50)
    write_file(
      "red.svg",
      "<svg viewBox='0 0 100 100'><rect width='{size}' height='{size}' fill='red'/></svg>",
    )
    expect run_command("red.svg {without(colored_crayons())}") == refused(
      1,
      "the picture needs red or another colored crayon, but --without leaves none, and black, gray or white can't stand in for a strong color",
    )
    expect_nothing_saved()
  })
}

test "a strong color that's covered up or out of view needs no crayon" with scenarios {
  with_tool(() => {
    unseen = "<rect x='{each(0, 5)}' width='1' height='2' fill='red'/>"
    slate = "<rect width='1' height='2' fill='slategray'/>"
    expect summary_of("0 0 2 2", "{unseen}{slate}", without(colored_crayons()))
      == "2 problems, and 0 shards already filled. Crayons: gray, white.\n"
  })
}

test "covered shapes can have a missing crayon named in the notice" with scenarios {
  with_tool(() => {
    layers = ["red", "#ee0000", "gray"].map(fill => "<rect width='2' height='2' fill='{fill}'/>")
    expect summary_of("0 0 2 2", layers.join(""), without(colored_crayons()))
      == "1 problem, and 0 shards already filled. Crayons: gray.\nMore than one of the picture's colors became red.\n"
  })
}

// Returns the names of the crayons that a key shows, in order. White and filled shards count.
fn crayons_shown(path: Str) -> List<Text> {
  fills = read_printout(saved(path)).shards.map(shard => shard.fill)
  Wax.all.filter(wax => fills.has(wax.swatch)).map(wax => "{wax.caption}").sorted()
}

// The refusal is due if stand-ins leave one crayon where the plain key has more.
fn refusal_for_one_color(plain_key: Str, missing: [Wax]) -> CommandResult? {
  shown = crayons_shown(plain_key)
  if shown.size < 2 { return none }
  one_color(shown.filter(name => missing.any(wax => wax.caption == name)).join(" and "))
}

type Part = stripe | speck | out_of_view | backdrop

test "missing crayons never turn a picture into a sheet of one color" (seed: Int) with scenarios {
  set_time_limit(120s)
  var rng = random.new(seed), body = "", redrawn = ""
  families: List<List<Wax>> = [
    [:black, :gray, :white],
    [:light_blue, :turquoise, :blue],
    [:pink, :red, :dark_red],
  ]
  family = families[rng.below(families.size)]
  missing = [Wax.tan] + family.filter(wax => wax != :white and rng.chance(0.6))
  for x in 0..3 {
    place = match if x == 0 { Part.backdrop } else { Part.all[rng.below(4)] } {
      :stripe => "x='{30 * x}' width='20' height='100'"
      :speck => "x='{30 * x}' y='9' width='2' height='2'"
      :out_of_view => "x='200' width='20' height='100'"
      :backdrop => "width='100' height='{if rng.chance(0.7) { 100 } else { 50 }}'"
    }

    wax = family[rng.below(3)]
    body.add("<rect {place} fill='{wax.css}'/>")
    redrawn.add("<rect {place} fill='{stand_in_for(wax, missing).css}'/>")
  }

  with_tool(() => {
    for (name, shapes) in [("picture", body), ("redrawn", redrawn)] {
      write_file("{name}.svg", "<svg viewBox='0 0 100 100'>{shapes}</svg>")
      expect run_command("{name}.svg -n 1 --sheet {name} --key {name}-key").exit_code == 0
    }

    outcome = run_command("picture.svg -n 1 {without(missing)}")
    if crayons_shown("redrawn-key").size == 1
        and refusal_for_one_color("picture-key", missing) is some(refusal) {
      expect outcome == refusal
      expect_nothing_saved()
    } else {
      expect outcome.exit_code == 0 and saved("key.svg") == saved("redrawn-key")
    }
  })
}

fn stand_in_for(wax: Wax, missing: [Wax]) -> Wax {
  paint = Paint.from_css(wax.css) else panic("it's a color")
  tub = Tub.without(missing.map(each => "{each.caption}"))
  Wax.all[Int(paint.with_stand_in(tub).crayon)]
}

// From one crayon to all but one, so that a colored one may have to do for every strong color.
fn random_missing(edit rng: random.Rng) -> List<Wax> {
  var colored = colored_crayons()
  rng.shuffle(edit colored)
  colored.truncate(rng.between(1, colored.size - 1))
  colored + [Wax.black, Wax.gray].filter(_ => rng.chance(0.5))
}

fn redrawn_in_stand_ins(take drawing: Drawing, missing: [Wax]) -> Drawing {
  for edit figure in drawing.figures {
    if not missing.has(figure.wax) { continue }
    stand_in = stand_in_for(figure.wax, missing)
    figure.markup = figure.markup.replace("'{figure.wax.css}'", "'{stand_in.css}'")
    figure.wax = stand_in
  }

  drawing
}

fn run_on(drawing: Drawing, options: Str) -> CommandResult {
  write_file("picture.svg", drawing.svg())
  run_command("picture.svg -n 12 {options}")
}

fn nothing_in_view() -> CommandResult {
  refused(1, "none of the picture's filled shapes can be seen")
}

// Works out whether the drawing has to be refused, from runs in which no crayon is missing.
fn refusal_due(drawing: Drawing, missing: [Wax]) -> CommandResult? {
  redrawn = redrawn_in_stand_ins(drawing, missing)
  is_unseen = run_on(redrawn, "--sheet redrawn --key redrawn-key") == nothing_in_view()
  if (is_unseen or crayons_shown("redrawn-key").size == 1)
      and run_on(drawing, "--sheet plain --key plain-key") != nothing_in_view()
      and refusal_for_one_color("plain-key", missing) is some(refusal) {
    return refusal
  }

  if is_unseen { nothing_in_view() } else { none }
}

// The pages have to be just those of the drawing with its stand-ins written in.
fn expect_colored_in_stand_ins(drawing: Drawing, missing: [Wax]) {
  redrawn = redrawn_in_stand_ins(drawing, missing)
  expect run_on(redrawn, "--sheet redrawn --key redrawn-key").exit_code == 0
  expect run_on(drawing, without(missing)).exit_code == 0
  expect saved("sheet.svg") == saved("redrawn") and saved("key.svg") == saved("redrawn-key")

  expect_sound_pages()
  redrawn.expect_shown_by(read_printout(saved("key.svg")))
  for page in [saved("sheet.svg"), saved("key.svg")] {
    expect not missing.any(wax => page.contains(wax.swatch) or page.contains(">{wax.caption}<"))
  }
}

test "any drawing is colored in with its stand-ins, and no page has a missing crayon" (seed: Int)
    with scenarios {
  set_time_limit(120s)
  var rng = random.new(seed)
  drawing = drawings.random_drawing(edit rng)
  missing = random_missing(edit rng)
  with_tool(() => {
    if refusal_due(drawing, missing) is some(refusal) {
      expect run_on(drawing, without(missing)) == refusal
    } else {
      expect_colored_in_stand_ins(drawing, missing)
    }
  })
}

// The test above once failed on each of these.
const out_of_view: Str = embed "../test/drawings/out_of_view.svg"
const lone_sliver: Str = embed "../test/drawings/lone_sliver.svg"
const white_hairline_tip: Str = embed "../test/drawings/white_hairline_tip.svg"
const white_patch_with_tip: Str = embed "../test/drawings/white_patch_with_tip.svg"
const two_hairlines: Str = embed "../test/drawings/two_hairlines.svg"

test "a drawing with nothing in view is still refused when crayons are missing" with scenarios {
  drawing = read_drawing(out_of_view)
  missing = all_but([
    :dark_red,
    :orange,
    :light_green,
    :turquoise,
    :light_blue,
    :dark_blue,
    :magenta,
    :peach,
  ])
  with_tool(() => {
    expect run_on(drawing, without(missing)) == nothing_in_view()
  })
}

test "a lone sliver whose stand-in is white is refused" with scenarios {
  drawing = read_drawing(lone_sliver)
  missing = all_but([:blue, :magenta])
  with_tool(() => {
    expect run_on(drawing, without(missing)) == one_color("gray")
  })
}

test "the tip of a white hairline stays white among stand-ins" with scenarios {
  drawing = read_drawing(white_hairline_tip)
  missing: List<Wax> = [:dark_blue, :lavender, :dark_red, :light_green, :blue, :red, :gray]
  with_tool(() => expect_colored_in_stand_ins(drawing, missing))
}

test "a small white patch with a thin tip isn't taken for a junction of gaps" with scenarios {
  drawing = read_drawing(white_patch_with_tip)
  missing = all_but([:red, :green, :dark_green, :purple, :brown, :black])
  with_tool(() => expect_colored_in_stand_ins(drawing, missing))
}

test "two hairlines side by side may both take a neighbor's crayon" with scenarios {
  drawing = read_drawing(two_hairlines)
  missing: List<Wax> = [:green, :magenta, :blue]
  with_tool(() => expect_colored_in_stand_ins(drawing, missing))
}
