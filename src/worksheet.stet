// Makes a worksheet from a picture: its shards, their problems, and the legend that links them.
import random
import ./audit
import ./choices { Choices }
import ./crayons { Crayon, Tub }
import ./focus { Focus }
import ./labels { Label }
import ./legend { Legend, TooFewAnswers }
import ./outlines
import ./page { Page, Paper }
import ./patches
import ./picture { Picture }
import ./shards { Shard }
import ./shatter
import ./problems { Problem }

pub type ShardCount = Int where it >= 1

pub data Request {
  choices: Choices,
  tub: Tub = Tub {},
  shard_count: ShardCount = 80,
  paper: Paper = :letter,
  seed: Int = 1,
}

// A cell with no label comes already filled.
pub data Cell { shard: Shard, label: Label? }

pub data Worksheet { page: Page, legend: Legend, cells: List<Cell> }

pub fn Worksheet.shards(self) -> List<Shard> { @cells.map(cell => cell.shard) }

pub fn Worksheet.problems(self) -> List<Problem> { @cells.filter_map(cell => cell.label?.problem) }

// Why no sheet is made of a picture.
pub type Refusal =
  | no_shapes
  | nothing_in_view
  | no_room
  | no_stand_in(Crayon)
  | erased(missing: List<Crayon>)
  | too_few_answers(TooFewAnswers)

pub fn Refusal.message(self, focus: Focus) -> Text {
  match self {
    :no_shapes => "the picture has no filled shapes"
    :nothing_in_view => "none of the picture's filled shapes can be seen"
    :no_room => "no part of the picture has room for a problem"
    :no_stand_in(crayon) => "the picture needs {crayon.title} or another colored crayon, but --without leaves none, and black, gray or white can't stand in for a strong color"
    :erased(missing) => {
      names = missing.map(crayon => crayon.title).sorted().join(" and ")
      "without {names}, the whole sheet would be one color"
    }
    :too_few_answers(few) => "the picture needs {few.crayon_count} crayons, but these problems have only {few.answer_count.with_noun("answer", "answers")}, so {focus.advice()}"
  }
}

pub spec fn is_sound(cell: Cell, legend: Legend, choices: Choices) -> Bool {
  label = cell.label else return labels.lacks_room(cell.shard.region, choices.largest_operands())
  legend.selects(label.problem.answer, cell.shard.crayon)
    and outlines.is_inside(label.box(), cell.shard.region)
    and choices.allows(label.problem)
}

// Each crayon in the legend is that of a shard with a problem.
spec fn Worksheet.lists_only_needed(self) -> Bool {
  every band in @legend.bands {
    any cell in @cells { cell.label is not none and cell.shard.crayon == band.crayon }
  }
}

// Gives the picture its stand-ins and makes its sheet, or fails with a Refusal.
pub fn make(original: Picture, request: Request) -> Worksheet {
  // What's claimed of a draft holds for every sheet.
  claim if succeeds {
    result == draft(original.with_stand_ins(request.tub), request)
  }

  if original.shapes.is_empty() { fail Refusal.no_shapes }

  made = draft(original.with_stand_ins(request.tub), request)
  if made.only_crayon() is some(crayon) {
    refuse_if_erased(original, request)
    if crayon == :white and not original.framed(made.page.frame).shows_paint() {
      fail Refusal.nothing_in_view
    }
  }

  made
}

// Returns none if the sheet has several crayons. White and filled shards count.
fn Worksheet.only_crayon(self) -> Crayon? {
  [crayon] = Set.of(@cells.map(cell => cell.shard.crayon)).keys() else return none
  crayon
}

// A sheet of one crayon is only made of a picture that would have given one anyway.
fn refuse_if_erased(original: Picture, request: Request) {
  if original.shapes.all(shape => request.tub.has(shape.paint.crayon)) { return }

  shown = crayons_shown(original, request.paper)
  missing = shown.filter(crayon => not request.tub.has(crayon))
  if shown.size > 1 and not missing.is_empty() { fail Refusal.erased(missing.keys()) }
}

// Returns the crayons that the picture's sheet would show, including white and those that come
// filled.
fn crayons_shown(picture: Picture, paper: Paper) -> Set<Crayon> {
  Set.of(patches.find(picture.framed(page_for(picture, paper).frame)).map(shard => shard.crayon))
}

// Cuts, labels and checks the sheet for a picture that has its stand-ins, even if it's blank.
fn draft(picture: Picture, request: Request) -> Worksheet {
  claim if succeeds {
    every cell in result.cells { is_sound(cell, result.legend, request.choices) }
  }

  claim if succeeds {
    every cell in result.cells {
      audit.is_faithful(cell.shard, picture.framed(result.page.frame))
    }
  }

  // Neither a shard nor the legend has a crayon that the class doesn't.
  claim if succeeds {
    (every cell in result.cells { not request.tub.lacks(cell.shard.crayon) })
      and every band in result.legend.bands { not request.tub.lacks(band.crayon) }
  }

  claim if succeeds { result.lists_only_needed() }
  claim if succeeds { audit.has_no_gaps(result.shards(), result.page.frame) }

  claim if succeeds {
    every cell in result.cells {
      cell.label is not none or audit.stands_alone(cell.shard, result.shards())
    }
  }

  claim if succeeds
      and request.choices.is_one_table()
      and request.choices.facts().size <= result.problems().size {
    request.choices.is_covered_by(result.problems())
  }

  var rng = random.new(request.seed)
  layout = page_for(picture, request.paper)
  framed = picture.framed(layout.frame)
  largest = request.choices.largest_operands()
  frame_area = F64(layout.frame.width() * layout.frame.height())
  usual_area = max(frame_area / F64(request.shard_count), labels.least_usual_area(largest))
  pieces = shatter.shatter(
    framed,
    usual_area,
    region => labels.roomy_setting(region, largest) is not none,
    edit rng,
  )

  // This waits for the shards, since a shape that can't be seen needs no crayon.
  if pieces.first_where(shard => not request.tub.has(shard.crayon)) is some(shard) {
    fail Refusal.no_stand_in(shard.crayon)
  }

  made = label_shards(layout, pieces, request.choices, edit rng)

  all = made.shards()
  filled = made.cells.filter(cell => cell.label is none).map(cell => cell.shard)
  if not audit.colors_match(all, framed) { panic("each shard has the picture's color") }
  if not audit.fill_frame(all, layout.frame) { panic("the shards leave no gap") }
  if not audit.stand_alone(filled, all) { panic("a shard with no room has joined its neighbors") }
  if request.choices.misses_a_fact(made.problems()) { panic("each of the table's facts is dealt") }

  made
}

fn page_for(picture: Picture, paper: Paper) -> Page {
  crayon_count = Set.of(picture.shapes.map(shape => shape.paint.crayon) + [Crayon.white]).size
  page.lay_out(paper, picture.aspect, crayon_count)
}

fn label_shards(
  layout: Page,
  pieces: [Shard],
  choices: Choices,
  edit rng: random.Rng,
) -> Worksheet {
  claim if succeeds {
    every cell in result.cells { is_sound(cell, result.legend, choices) }
  }

  claim if succeeds { result.page == layout and result.lists_only_needed() }
  claim if succeeds {
    every cell in result.cells { pieces.has(cell.shard) }
  }

  largest = choices.largest_operands()
  var cells = List<Cell>(), roomy = List<(Shard, labels.Setting)>()
  for shard in pieces {
    invariant every cell in cells {
      cell.label is none and labels.lacks_room(cell.shard.region, largest)
    }

    invariant every each in roomy {
      outlines.is_inside(each.1.box(largest.left, largest.right), each.0.region)
    }

    invariant every each in roomy { pieces.has(each.0) }

    if labels.find_setting(shard.region, largest) is some(setting) {
      roomy.push((shard, setting))
    } else {
      cells.push(Cell { shard, label: none })
    }
  }

  if roomy.is_empty() { fail Refusal.no_room }

  dealt = legend.deal(roomy.map(each => each.0.crayon), choices, edit rng) catch few {
    fail Refusal.too_few_answers(few)
  }

  for i, (shard, setting) in roomy {
    // The filled cells are sound whatever the legend is, and each label keeps them all so.
    invariant every cell in cells { is_sound(cell, dealt.legend, choices) }

    invariant every j in 0..i {
      any cell in cells {
        cell.label is not none and cell.shard.crayon == roomy[j].0.crayon
      }
    }

    label = Label { problem: dealt.problems[i], setting }
    proof labels.shorter_fits(label, largest, shard.region)
    cells.push(Cell { shard, label })
  }

  Worksheet { page: layout, legend: dealt.legend, cells }
}
