import ./samples { layout_of }

test "a figure with no name is numbered among all the book's figures" {
  layout = layout_of("title T\nchapter A\nbest 2 90 5\ndraw 120 RLRR Kite\nchapter B\ndraw 60 L")
  expect layout.plates.map(plate => "{plate.chapter.title}: {plate.heading}")
    == ["A: Rosette 1", "A: Rosette 2", "A: Kite", "B: Rosette 4"]
}

test "two chapters with one title each have their line" {
  layout = layout_of("title T\nchapter A\ndraw 90 L\ndraw 60 L\nchapter A\ndraw 120 L")
  contents = [(0, true), (0, false), (1, false), (2, true), (2, false)].map(
    ((plate_index, is_chapter)) => Reference { plate_index, is_chapter }
  )

  expect layout.sheets() == [:cover, :contents(contents), :plate(0), :plate(1), :plate(2)]
}

test "the contents take another sheet after every 30 lines" {
  cases: List<(Int, List<Int>, Int)> = [
    (1, [2], 3),
    (29, [30], 3),
    (30, [30, 1], 4),
    (59, [30, 30], 4),
    (60, [30, 30, 1], 5),
  ]

  for (count, line_counts, first_page) in cases {
    layout = layout_of("title T\nchapter A\nbest {count} 90 9")
    sheets = layout.sheets()
    expect sheets.filter_map(sheet => if sheet is :contents(lines) { lines.size } else { none })
      == line_counts

    expect layout.page_of(0) == first_page and sheets[first_page - 1] == :plate(0)
    expect layout.page_of(count - 1) == sheets.size
  }
}
