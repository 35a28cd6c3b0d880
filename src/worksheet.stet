// Makes a worksheet from a picture: its shards, their problems, and the legend that links them.
import random
import ./audit
import ./choices { Choices }
import ./crayons { Crayon, Tub }
import ./labels { Label }
import ./legend { Legend }
import ./outlines
import ./page { Page, Paper }
import ./patches
import ./picture { Picture }
import ./shards { Shard }
import ./shatter
import ./problems { Problem }

pub type ShardCount = Int where it >= 1

pub data Request {
  choices: Choices,
  tub: Tub = Tub {},
  shard_count: ShardCount = 80,
  paper: Paper = :letter,
  seed: Int = 1,
}

// A cell with no label comes already filled.
pub data Cell { shard: Shard, label: Label? }

pub data Worksheet { page: Page, legend: Legend, cells: List<Cell> }

pub fn Worksheet.shards(self) -> List<Shard> { @cells.map(cell => cell.shard) }

pub fn Worksheet.problems(self) -> List<Problem> { @cells.filter_map(cell => cell.label?.problem) }

// No shard has room for a problem.
pub data NoRoom {}

// A shard's crayon isn't in the tub, and has no stand-in.
pub data LacksCrayon { crayon: Crayon }

pub spec fn is_sound(cell: Cell, legend: Legend, choices: Choices) -> Bool {
  label = cell.label else return labels.lacks_room(cell.shard.region, choices.largest_operands())
  legend.selects(label.problem.answer, cell.shard.crayon)
    and outlines.is_inside(label.box(), cell.shard.region)
    and choices.allows(label.problem)
}

// Each crayon in the legend is that of a shard with a problem.
spec fn Worksheet.lists_only_needed(self) -> Bool {
  every band in @legend.bands {
    any cell in @cells { cell.label is not none and cell.shard.crayon == band.crayon }
  }
}

pub fn make(picture: Picture, request: Request) -> Worksheet {
  claim if succeeds {
    every cell in result.cells { is_sound(cell, result.legend, request.choices) }
  }

  claim if succeeds {
    every cell in result.cells {
      audit.is_faithful(cell.shard, picture.framed(result.page.frame))
    }
  }

  // Neither a shard nor the legend has a crayon that the class doesn't.
  claim if succeeds {
    (every cell in result.cells { not request.tub.lacks(cell.shard.crayon) })
      and every band in result.legend.bands { not request.tub.lacks(band.crayon) }
  }

  claim if succeeds { result.lists_only_needed() }
  claim if succeeds { audit.has_no_gaps(result.shards(), result.page.frame) }

  claim if succeeds {
    every cell in result.cells {
      cell.label is not none or audit.stands_alone(cell.shard, result.shards())
    }
  }

  claim if succeeds
      and request.choices.is_one_table()
      and request.choices.facts().size <= result.problems().size {
    request.choices.is_covered_by(result.problems())
  }

  var rng = random.new(request.seed)
  layout = page_for(picture, request.paper)
  framed = picture.framed(layout.frame)
  largest = request.choices.largest_operands()
  frame_area = F64(layout.frame.width() * layout.frame.height())
  usual_area = max(frame_area / F64(request.shard_count), labels.least_usual_area(largest))
  pieces = shatter.shatter(
    framed,
    usual_area,
    region => labels.roomy_setting(region, largest) is not none,
    edit rng,
  )

  // This waits for the shards, since a shape that can't be seen needs no crayon.
  if pieces.first_where(shard => not request.tub.has(shard.crayon)) is some(shard) {
    fail LacksCrayon { crayon: shard.crayon }
  }

  made = label_shards(layout, pieces, request.choices, edit rng)

  all = made.shards()
  filled = made.cells.filter(cell => cell.label is none).map(cell => cell.shard)
  if not audit.colors_match(all, framed) { panic("each shard has the picture's color") }
  if not audit.fill_frame(all, layout.frame) { panic("the shards leave no gap") }
  if not audit.stand_alone(filled, all) { panic("a shard with no room has joined its neighbors") }
  if request.choices.misses_a_fact(made.problems()) { panic("each of the table's facts is dealt") }

  made
}

fn page_for(picture: Picture, paper: Paper) -> Page {
  crayon_count = Set.of(picture.shapes.map(shape => shape.paint.crayon) + [Crayon.white]).size
  page.lay_out(paper, picture.aspect, crayon_count)
}

// Returns the crayons that the picture's sheet would show, including white and those that come
// filled.
pub fn crayons_shown(picture: Picture, paper: Paper) -> Set<Crayon> {
  Set.of(patches.find(picture.framed(page_for(picture, paper).frame)).map(shard => shard.crayon))
}

fn label_shards(
  layout: Page,
  pieces: [Shard],
  choices: Choices,
  edit rng: random.Rng,
) -> Worksheet {
  claim if succeeds {
    every cell in result.cells { is_sound(cell, result.legend, choices) }
  }

  claim if succeeds { result.page == layout and result.lists_only_needed() }
  claim if succeeds {
    every cell in result.cells { pieces.has(cell.shard) }
  }

  largest = choices.largest_operands()
  var cells = List<Cell>(), roomy = List<(Shard, labels.Setting)>()
  for shard in pieces {
    invariant every cell in cells {
      cell.label is none and labels.lacks_room(cell.shard.region, largest)
    }

    invariant every each in roomy {
      outlines.is_inside(each.1.box(largest.left, largest.right), each.0.region)
    }

    invariant every each in roomy { pieces.has(each.0) }

    if labels.find_setting(shard.region, largest) is some(setting) {
      roomy.push((shard, setting))
    } else {
      cells.push(Cell { shard, label: none })
    }
  }

  if roomy.is_empty() { fail NoRoom {} }

  dealt = legend.deal(roomy.map(each => each.0.crayon), choices, edit rng)
  for i, (shard, setting) in roomy {
    // The filled cells are sound whatever the legend is, and each label keeps them all so.
    invariant every cell in cells { is_sound(cell, dealt.legend, choices) }

    invariant every j in 0..i {
      any cell in cells {
        cell.label is not none and cell.shard.crayon == roomy[j].0.crayon
      }
    }

    label = Label { problem: dealt.problems[i], setting }
    proof labels.shorter_fits(label, largest, shard.region)
    cells.push(Cell { shard, label })
  }

  Worksheet { page: layout, legend: dealt.legend, cells }
}
