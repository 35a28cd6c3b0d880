// Draws a worksheet as the uncolored sheet for the class, or as the teacher's colored key.
import markup
import ./crayons { Crayon }
import ./geometry { Rect, Region, mm }
import ./labels { Label, digit_height, glyph_width, number_width, space_width }
import ./legend { Band }
import ./page { Paper, frame_line_width, line_width, margin }
import ./worksheet { Cell, Worksheet }

pub type Edition = sheet | key

// The seed is printed, so that a sheet can be matched with its key.
pub fn draw(worksheet: Worksheet, edition: Edition, seed: Int) -> Text {
  (width, height, frame) = (worksheet.page.width, worksheet.page.height, worksheet.page.frame)
  bands = worksheet.legend.bands
  shards = worksheet.cells.map(cell => draw_cell(cell, edition))
  entries =
    List.filled_by(bands.size, i => draw_band(bands[i], worksheet.page.legend_entry(i, bands.size)))
  document: Html = """
    <svg xmlns="http://www.w3.org/2000/svg" width="{millimeters(width)}" height="{millimeters(height)}" viewBox="0 0 {width} {height}" font-family="Arial, Helvetica, sans-serif" stroke-linejoin="round">
    {page_style(worksheet.page.paper, width > height)}
    <rect width="{width}" height="{height}" fill="#fff"/>
    {draw_heading(worksheet, edition, seed)}
    {shards}<rect x="{frame.left}" y="{frame.top}" width="{frame.width()}" height="{frame.height()}" fill="none" stroke="#000" stroke-width="{frame_line_width}"/>
    {entries}</svg>

    """
  document.xml()
}

// Without this, a browser shrinks the page to fit inside its own margins, on upright paper.
// A style can't have data put into it, so each is written out.
table page_style(paper: Paper, is_sideways: Bool) -> Html {
  :letter | false => "<style>@page\{size:215.9mm 279.4mm;margin:0}</style>"
  :letter | true  => "<style>@page\{size:279.4mm 215.9mm;margin:0}</style>"
  :a4     | false => "<style>@page\{size:210mm 297mm;margin:0}</style>"
  :a4     | true  => "<style>@page\{size:297mm 210mm;margin:0}</style>"
}

fn millimeters(length: Int) -> Text { "{F64(length) / F64(mm)}mm" }

fn draw_heading(worksheet: Worksheet, edition: Edition, seed: Int) -> Html {
  right = worksheet.page.width - margin
  (title_y, note_y) = (margin + 7 * mm, margin + 14 * mm)
  (corner, note) = match edition {
    :sheet => ("Name ________________________", instructions(worksheet))
    :key => ("Answer key", "Each shape shows the answer to its problem.")
  }

  """
    <text x="{margin}" y="{title_y}" font-size="800" font-weight="bold">Color by Answer</text>
    <text x="{right}" y="{title_y}" font-size="440" text-anchor="end">{corner}</text>
    <text x="{margin}" y="{note_y}" font-size="380">{note}</text>
    <text x="{right}" y="{note_y}" font-size="280" text-anchor="end" fill="#666">No. {seed}</text>
    """
}

fn instructions(worksheet: Worksheet) -> Str {
  // A shard that comes filled with white looks as if it's been left out.
  if worksheet.cells.any(cell => cell.label is none and cell.shard.crayon == :white) {
    "Solve each problem. Its answer tells you the color. Leave empty shapes white."
  } else {
    "Solve each problem. Its answer tells you the color. What is hiding in the picture?"
  }
}

fn draw_cell(cell: Cell, edition: Edition) -> Html {
  crayon = cell.shard.crayon
  fill = if edition == :key or cell.label is none { hex(crayon) } else { "none" }
  text: Html = match (cell.label, edition) {
    (none, _) => ""
    (some(label), :sheet) => draw_problem(label)
    (some(label), :key) => draw_answer(label, crayon)
  }

  stroke_width = if edition == :key { 12 } else { line_width }
  """
    <g class="shard"><path d="{outline(cell.shard.region)}" fill="{fill}" stroke="#000" stroke-width="{stroke_width}"/>{text}</g>

    """
}

fn outline(region: Region) -> Text {
  geometry.rings(region.edges)
    .map(ring => "M" + ring.map(edge => "{edge.start.x},{edge.start.y}").join(" ") + "Z")
    .join("")
}

fn hex(crayon: Crayon) -> Text { "#{crayon.wax.hex(6)}" }

fn draw_problem(label: Label) -> Html {
  (problem, setting) = (label.problem, label.setting)
  top = setting.center.y - setting.scaled(setting.layout.height) / 2
  left = setting.center.x - setting.scaled(label.width()) / 2
  first_baseline = top + setting.scaled(digit_height)
  if setting.layout == :row {
    return draw_text(label, problem.text(), left, first_baseline, label.width())
  }

  // The numbers line up on the right, and the rule below them ends the column.
  right = left + setting.scaled(label.width())
  bottom = top + setting.scaled(setting.layout.height)
  second_baseline = bottom - setting.scaled(space_width)
  (upper, lower) = (number_width(problem.left), number_width(problem.right))
  Html.join([
    draw_text(label, "{problem.left}", right - setting.scaled(upper), first_baseline, upper),
    draw_text(label, problem.operation.sign, left, second_baseline, glyph_width),
    draw_text(label, "{problem.right}", right - setting.scaled(lower), second_baseline, lower),
    "<line x1=\"{left}\" y1=\"{bottom}\" x2=\"{right}\" y2=\"{bottom}\" stroke=\"#000\" stroke-width=\"20\"/>",
  ])
}

fn draw_answer(label: Label, crayon: Crayon) -> Html {
  (answer, setting) = (label.problem.answer, label.setting)

  // A product can be wider than its column, and is then squeezed.
  width = min(number_width(answer), label.width())
  left = setting.center.x - setting.scaled(width) / 2
  baseline = setting.center.y + setting.scaled(digit_height) / 2
  (lightness, _, _) = crayon.color().to_oklab()
  ink = if lightness < 0.6 { "#fff" } else { "#000" }
  "<g fill=\"{ink}\">{draw_text(label, "{answer}", left, baseline, width)}</g>"
}

// `width` is in hundredths of the label's font size.
fn draw_text(label: Label, text: Str, left: Int, baseline: Int, width: Int) -> Html {
  """
    <text x="{left}" y="{baseline}" font-size="{label.setting.font_size}" textLength="{label.setting.scaled(width)}" lengthAdjust="spacingAndGlyphs">{text}</text>
    """
}

// The crayon is named as well as shown, so that a photocopy still works.
fn draw_band(band: Band, place: Rect) -> Html {
  range = if band.low == band.high { "{band.low}" } else { "{band.low} to {band.high}" }
  name = band.crayon.caption()
  (x, y) = (place.left + 2 * mm, place.top)
  """
    <g class="crayon"><path d="M{x + 120},{y + 930}v-680l100,-250h60l100,250v680zm0,-680h260m-260,100h260m-260,470h260" fill="{hex(band.crayon)}" stroke="#000" stroke-width="20"/><text x="{x + 600}" y="{y + 420}" font-size="400" font-weight="bold">{range}</text><text x="{x + 600}" y="{y + 860}" font-size="380">{name}</text></g>

    """
}
