// Lays out the page: a heading, the picture's frame, and the legend below it.
import ./geometry { Rect, mm, whole }

pub const margin = 12 * mm
const heading_height = 19 * mm
const legend_gap = 5 * mm
const entry_width = 37 * mm
const entry_height = 11 * mm

// How thickly the sheet's shards and its frame are outlined.
pub const line_width = 28
pub const frame_line_width = 50

pub table Paper | short_side: Int | long_side: Int {
  letter        | 21_590          | 27_940
  a4            | 21_000          | 29_700
}

pub data Page { paper: Paper, width: Int, height: Int, frame: Rect }

// Makes the frame as large as it can be with this ratio of width to height, and turns the paper
// sideways if that helps.
pub fn lay_out(paper: Paper, aspect: F64, crayon_count: Int) -> Page {
  upright = fit(paper, paper.short_side, paper.long_side, aspect, crayon_count)
  sideways = fit(paper, paper.long_side, paper.short_side, aspect, crayon_count)
  if sideways.frame.width() > upright.frame.width() { sideways } else { upright }
}

fn fit(paper: Paper, width: Int, height: Int, aspect: F64, crayon_count: Int) -> Page {
  top = margin + heading_height
  legend_height = legend_gap + crayon_count.ceil_div(legend_columns(width)) * entry_height
  (max_width, max_height) = (width - 2 * margin, height - top - legend_height - margin)
  frame_width = whole(min(F64(max_width), F64(max_height) * aspect))
  frame_height = whole(min(F64(max_height), F64(max_width) / aspect))
  left = (width - frame_width) / 2
  Page {
    paper,
    width,
    height,
    frame: Rect { left, top, right: left + frame_width, bottom: top + frame_height },
  }
}

fn legend_columns(page_width: Int) -> Int { (page_width - 2 * margin) / entry_width }

// Where the legend has the crayon at `index`, out of `count`. Its rows are even and centered.
pub fn Page.legend_entry(self, index: Int, count: Int) -> Rect {
  columns = count.ceil_div(count.ceil_div(legend_columns(@width)))
  left = (@width - columns * entry_width) / 2 + index % columns * entry_width
  top = @frame.bottom + legend_gap + index / columns * entry_height
  Rect { left, top, right: left + entry_width, bottom: top + entry_height }
}
