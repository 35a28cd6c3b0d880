import ./crayons { Crayon }

test "the frame and the legend stay within the margins" {
  for count in 1..=Crayon.all.size {
    for paper in Paper.all {
      for aspect in [0.0, 0.1, 0.8, 1.0, 1.5, 9.0, F64.infinity()] {
        page = lay_out(paper, aspect, count)
        printable = Rect {
          left: margin,
          top: margin,
          right: page.width - margin,
          bottom: page.height - margin,
        }

        parts = [page.frame] + List.filled_by(count, i => page.legend_entry(i, count))
        expect parts.all(part => part.corners().all(corner => printable.has(corner)))
      }
    }
  }
}

test "a picture keeps its shape, and a wide one turns the paper" {
  square = lay_out(:a4, 1.0, 5)
  expect (square.width, square.frame.width(), square.frame.height()) == (21_000, 18_600, 18_600)
  wide = lay_out(:a4, 2.0, 5)
  expect (wide.width, wide.frame.width(), wide.frame.height()) == (29_700, 27_300, 13_650)
}
