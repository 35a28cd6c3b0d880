// The command: reads a picture, and saves a coloring sheet and its key.
import cli
import io
import system
import ./choices { Choices }
import ./crayons { Tub }
import ./focus { Focus, Regroup, parse_tables }
import ./page { Paper }
import ./picture { Picture }
import ./problems
import ./svg_reader
import ./svg_writer
import ./worksheet { Request, Worksheet }

// Nothing is saved over the file that the picture was read from, and files change in no other way.
claim before io.save(target, _) {
  any io.read_text(picture) returned _ { io.is_same_file(picture, target) returned false }
}

claim never uses files except [io.read_text, io.is_same_file, io.is_within, io.save]

// Hides a picture in shards, and gives each a problem whose answer selects its crayon.
data Options {
  picture: cli.File,  // an SVG file of colored polygons
  problems: Text = "add,subtract",  // add, subtract, multiply or divide, as in add:100,multiply:12
  tables: Text?,  // only multiply or divide in these tables, from 1 to 100, as in --tables 2,5,7-9
  regroup: Regroup?,  // whether sums carry and differences borrow, as in --regroup never
  // the least number beside a sign or as a quotient, as in --smallest 2
  smallest: problems.Number?,
  without: List<Text>,  // crayons that the class doesn't have, as in --without "peach,dark green"
  shards: worksheet.ShardCount = 80,  // about how many shards to cut
  paper: Paper = :letter,  // the size of the page
  seed: Int = 1,  // another number gives another sheet of the same picture
  sheet: cli.File?,  // where to save the sheet, in place of sheet.svg
  key: cli.File?,  // where to save the key, in place of key.svg
}

Options is cli.Cli {
  picture as "PICTURE",
  problems as "-p --problems KINDS",
  tables as "--tables LIST",
  regroup as "--regroup WHEN",
  without as "--without CRAYONS",
  shards as "-n --shards",
  paper as "--paper"
}

table Failure      | exit_code: u8 {
  unusable_picture | 1
  bad_command      | 2
  not_saved        | 3
}

data Stop { failure: Failure, message: Text }

fn stop(failure: Failure, take message: Text) -> Stop { Stop { failure, message } }

fn load_picture(path: Path, name: Str) -> Picture {
  text = io.read_text(path) catch e { fail stop(:bad_command, "{e}") }
  svg_reader.read_picture(text) catch e {
    fail stop(:unusable_picture, "{name}:{e.line}: {e.reason}")
  }
}

const only_the_sheet = "the sheet was saved, but not its key"

fn save_both(made: Worksheet, seed: Int, picture: Path, sheet: Path, key: Path) {
  claim before io.save(target, _) { io.is_same_file(picture, target) returned false }

  if io.is_same_file(picture, sheet) or io.is_same_file(picture, key) {
    fail stop(
      :bad_command,
      "saving there would overwrite the picture, so choose another --sheet or --key",
    )
  }

  if is_one_file(sheet, key) {
    fail stop(:bad_command, "--sheet and --key are the same file")
  }

  io.save(sheet, svg_writer.draw(made, :sheet, seed))

  {
    // Some names for a new file can only be compared once it exists, as on a disk that ignores
    // case.
    if io.is_same_file(sheet, key) {
      fail stop(:bad_command, "{only_the_sheet}: --sheet and --key are the same file")
    }

    io.save(key, svg_writer.draw(made, :key, seed))
  } catch io.Error(e) {
    fail stop(:not_saved, "{only_the_sheet}: {e}")
  }
}

// The file needn't exist yet.
fn is_one_file(first: Path, second: Path) -> Bool {
  io.is_same_file(first, second) or (io.is_within(first, second) and io.is_within(second, first))
}

fn summary(made: Worksheet) -> Text {
  filled = made.cells.count(cell => cell.label is none)
  problem_count = (made.cells.size - filled).with_noun("problem", "problems")
  crayons = made.legend.bands.map(band => band.crayon.title).sorted().join(", ")
  "{problem_count}, and {filled.with_noun("shard", "shards")} already filled. Crayons: {crayons}."
}

fn variety(choices: Choices) -> Text {
  problem_count = choices.problem_count().with_noun("different problem")
  answer_count = choices.answer_count().with_noun("different answer")
  "These choices allow {problem_count}, with {answer_count}."
}

fn read_choices(options: Options) -> Choices {
  kinds = problems.parse_kinds(options.problems) catch e {
    fail stop(:bad_command, "--problems: {e.message()}")
  }

  var focus = Focus { regroup: options.regroup, smallest: options.smallest }
  if options.tables is some(list) {
    focus.tables = parse_tables(list) catch e { fail stop(:bad_command, "--tables: {e.message()}") }
  }

  Choices(kinds, focus) catch e { fail stop(:bad_command, e.message()) }
}

fn run(options: Options) {
  choices = read_choices(options)
  tub = Tub.without(options.without) catch e { fail stop(:bad_command, "--without: {e.message()}") }
  picture = load_picture(options.picture.path(), options.picture.text())
  request = Request {
    choices,
    tub,
    shard_count: options.shards,
    paper: options.paper,
    seed: options.seed,
  }

  made = worksheet.make(picture, request) catch e {
    fail stop(:unusable_picture, e.message(choices.focus))
  }

  sheet: Path = options.sheet?.path() else "sheet.svg"
  key: Path = options.key?.path() else "key.svg"
  save_both(made, options.seed, options.picture.path(), sheet, key) catch io.Error(e) {
    fail stop(:not_saved, "{e}")
  }

  Console.print(
    "Saved {options.sheet?.text() else "sheet.svg"} and {options.key?.text() else "key.svg"}."
  )
  Console.print(summary(made))
  if choices.focus.is_given() { Console.print(variety(choices)) }
  for crayon in picture.shared_crayons(tub, made.page.frame) {
    Console.print("More than one of the picture's colors became {crayon.title}.")
  }
}

fn main() -> u8 {
  options = cli.read<Options>("color-by-answer") catch e { return cli.report(e) }
  run(options) catch e {
    return io.report(e.failure.exit_code, "color-by-answer: {system.unquoted_line(e.message)}")
  }

  0
}
