// These tests run the real main on a simulated machine. They cover making a sheet, refusing a
// picture and saving the files. The main_*.tests files use the helpers here for other subjects.
import server/scenarios { CommandResult, main_host, read_file, run_command, write_file }
import ./borders { expect_filled_shards_alone }
import ./printout { expect_solvable, read_printout }

pub const flag = "<svg viewBox='0 0 3 2'><rect width='1' height='2' fill='blue'/><rect x='2' width='1' height='2' fill='red'/></svg>"
pub const sky = "<rect width='100' height='100' fill='skyblue'/>"

pub fn with_tool(scene: fn()) {
  scenarios.run(main, autostart: false, files: [("flag.svg", flag)], scene)
}

pub fn saved(path: Str) -> Text { read_file(path) else panic("{path} wasn't saved") }

pub fn refused(exit_code: Int, message: Str) -> CommandResult {
  CommandResult { exit_code, stderr: "color-by-answer: {message}\n" }
}

pub fn expect_nothing_saved() {
  expect read_file("sheet.svg") is none and read_file("key.svg") is none
}

pub fn expect_sound_pages() {
  (sheet, key) = (read_printout(saved("sheet.svg")), read_printout(saved("key.svg")))
  expect_solvable(sheet, key)
  expect_filled_shards_alone(sheet, key)
}

// Returns what's said of a picture after its files' names, with one shard for each patch of color.
pub fn summary_of(view: Str, body: Str, options: Str = "") -> Text {
  write_file("picture.svg", "<svg viewBox='{view}'>{body}</svg>")
  outcome = run_command("picture.svg --shards 1 {options}")
  expect outcome.exit_code == 0
  expect_sound_pages()
  outcome.stdout.strip_prefix("Saved sheet.svg and key.svg.\n") else panic("the files are named")
}

pub fn summary_of_stripes(fills: [Str], options: Str = "") -> Text {
  stripes =
    List.filled_by(fills.size, x => "<rect x='{x}' width='1' height='2' fill='{fills[x]}'/>")
  summary_of("0 0 {fills.size} 2", stripes.join(""), options)
}

test "it saves a sheet and its key" with scenarios {
  with_tool(() => {
    expect run_command("flag.svg -n 3") == CommandResult {
      stdout: "Saved sheet.svg and key.svg.\n3 problems, and 0 shards already filled. Crayons: blue, red, white.\n",
    }

    expect_sound_pages()
  })
}

test "the options choose the problems, the paper and the files, and a seed repeats a sheet"
    with scenarios {
  with_tool(() => {
    for (name, seed) in [("a", 5), ("b", 5), ("c", 6)] {
      expect run_command(
        "flag.svg -n 9 -p divide --paper a4 --seed {seed} --sheet {name} --key {name}-key"
      ).exit_code == 0
    }

    expect saved("a").contains(`width="297mm"`) and saved("a-key").contains("Answer key")
    expect read_printout(saved("a")).shards.all(shard => shard.words.join(" ").contains("÷"))
    expect saved("a") == saved("b")
    expect read_printout(saved("a")) != read_printout(saved("c"))
  })
}

test "a background, a transform, a style and a fill rule work together" with scenarios {
  with_tool(() => {
    write_file(
      "ring.svg",
      """
        <svg viewBox='0 0 100 100' style='background:yellow'>
        <g transform='translate(20 20) scale(10)' style='/* ring */ FILL:red !important;fill:gray'>
        <path fill-rule='evenodd' d='M0 0H6V6H0Z m2 2h2v2h-2z'/></g>
        <text display='none'>Hi</text></svg>
        """,
    )
    expect run_command("ring.svg -n 1").stdout
      .ends_with("\n3 problems, and 0 shards already filled. Crayons: red, yellow.\n")
  })
}

test "squares that only overlap at a corner each get a problem, or come filled" with scenarios {
  with_tool(() => {
    first = "<rect width='50.05' height='50.05' fill='red'/>"
    second = "<rect x='49.95' y='49.95' width='50.05' height='50.05' fill='red'/>"
    expect summary_of("0 0 100 100", "{sky}{first}{second}")
      == "4 problems, and 0 shards already filled. Crayons: light blue, red.\n"

    large = "<rect x='50' y='50' width='50' height='50' fill='red'/>"
    small = "<rect x='47' y='47' width='3.1' height='3.1' fill='red'/>"
    expect summary_of("0 0 100 100", "{sky}{large}{small}")
      == "2 problems, and 1 shard already filled. Crayons: light blue, red.\n"
  })
}

test "stripes with hairline gaps between them make one shard" with scenarios {
  with_tool(() => {
    stripes = List.filled_by(12, i => {
      "<rect x='{(2.09 * F64(i)).to_fixed(2)}' width='2.08' height='100' fill='red'/>"
    })

    expect summary_of("0 0 100 100", sky + stripes.join(""))
      == "2 problems, and 0 shards already filled. Crayons: light blue, red.\n"
  })
}

test "what can't be done is explained, and nothing is saved" with scenarios {
  with_tool(() => {
    write_file("words.svg", "<svg viewBox='0 0 9 9'>\n<text>Hi</text></svg>")
    write_file("thread.svg", "<svg viewBox='0 0 900 1'><rect width='9' height='1'/></svg>")
    write_file("lines.svg", "<svg viewBox='0 0 9 9'><path d='M0 0Q1 5 9 9' fill='none'/></svg>")
    expect run_command("lines.svg") == refused(1, "the picture has no filled shapes")
    expect run_command("words.svg")
      == refused(1, "words.svg:2: <text> isn't supported, so redraw it as polygons")
    expect run_command("thread.svg") == refused(1, "no part of the picture has room for a problem")
    expect run_command("flag.svg -p add:3") == refused(
      1,
      "the picture needs 3 crayons, but these problems have only 2 answers, so raise a limit in --problems",
    )
    expect run_command("cat.svg") == refused(2, "\"cat.svg\": no such file or folder")
    expect run_command("flag.svg -p roots")
      == refused(2, "--problems: \"roots\" isn't add, subtract, multiply or divide")
    expect run_command("flag.svg -p divide:0")
      == refused(2, "--problems: the limit for divide is a number from 2 to 100")
    expect run_command("flag.svg --shards 0").exit_code == 2
    expect run_command("flag.svg --sheet nowhere/sheet.svg").exit_code == 3
    expect_nothing_saved()
  })
}

test "a picture whose only shape is out of view is refused" with scenarios {
  with_tool(() => {
    write_file("away.svg", "<svg viewBox='0 0 9 9'><rect x='20' width='9' height='9'/></svg>")
    expect run_command("away.svg") == refused(1, "none of the picture's filled shapes can be seen")
  })
}

test "a picture of nothing but a hairline is refused" with scenarios {
  with_tool(() => {
    hairline = "<rect x='50' y='10' width='0.03' height='80' fill='red'/>"
    write_file("thin.svg", "<svg viewBox='0 0 100 100'>{hairline}</svg>")
    expect run_command("thin.svg -n 1")
      == refused(1, "none of the picture's filled shapes can be seen")
  })
}

type Step = Int where -3 <= it <= 6
type Length = Int where 0 <= it <= 4

test "a sheet is made just when some of a shape is in view" (
  x: Step,
  y: Step,
  width: Length,
  height: Length,
) with scenarios {
  with_tool(() => {
    shape =
      "<rect x='{x}' y='{y}' width='{width}' height='{height}' fill='{each("red", "white")}'/>"
    write_file("picture.svg", "<svg viewBox='0 0 3 3'>{shape}</svg>")
    is_seen = max(x, 0) < min(x + width, 3) and max(y, 0) < min(y + height, 3)
    expect run_command("picture.svg -n 1").exit_code == if is_seen { 0 } else { 1 }
    expect (read_file("sheet.svg") is not none) == is_seen
  })
}

test "the picture isn't overwritten" with scenarios {
  with_tool(() => {
    write_file("key.svg", flag)
    for arguments in ["flag.svg --sheet flag.svg", "flag.svg --key ./flag.svg", "key.svg"] {
      expect run_command(arguments) == refused(
        2,
        "saving there would overwrite the picture, so choose another --sheet or --key",
      )
    }

    expect saved("flag.svg") == flag and saved("key.svg") == flag
  })
}

test "one new file for both the sheet and its key is refused, and nothing is saved" with scenarios {
  with_tool(() => {
    expect run_command("flag.svg {each("--sheet key.svg", "--sheet a.svg --key ./a.svg")}")
      == refused(2, "--sheet and --key are the same file")
    expect_nothing_saved()
    expect read_file("a.svg") is none
  })
}

test "the teacher is told when a sheet is left without its key" with scenarios {
  with_tool(() => {
    expect run_command("flag.svg -n 3 --key nowhere/key.svg") == refused(
      3,
      "the sheet was saved, but not its key: \"nowhere/key.svg\": no such file or folder",
    )
  })
}

fn all_files() -> Map<Text, List<u8>> { main_host().edit_disk(disk => copy disk.files) }

test "whatever the files are called, a command that fails saves nothing, or says that it did"
    with scenarios {
  set_time_limit(120s)
  names = [
    "a.svg", "./a.svg", "work/../a.svg", "A.svg", "work/old.svg", "flag.svg", "nowhere/a.svg",
  ]
  (sheet, key, ignores_case) = (each(names), each(names), each(false, true))
  with_tool(() => {
    write_file("work/old.svg", "old")
    main_host().edit_disk(disk => { disk.ignores_case = ignores_case })
    before = all_files()
    outcome = run_command("flag.svg -n 1 --sheet {sheet} --key {key}")
    if outcome.exit_code == 0 {
      expect saved(sheet).contains("Name ___") and saved(key).contains("Answer key")
      return
    }

    is_changed = all_files() != before
    expect is_changed == outcome.stderr.contains("the sheet was saved")

    // Only the disk knows whether case matters.
    if is_changed and outcome.exit_code == 2 { expect ignores_case and [sheet, key].has("A.svg") }
  })
}
