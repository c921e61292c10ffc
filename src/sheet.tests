test "a book's style clips the header at the bottom of its band" {
  rule = ".header \{ clip-path: inset(0 0 {Band.header.inset()}px) view-box }"
  expect book_style.text().contains(rule)
}

// The padding that takes a length up to whole pixels, of which there are 96 in 25.4 mm.
fn padding_for(mm: Int) -> Text { "calc({(mm * 960).ceil_div(254)}px - {mm}mm)" }

test "a loose page's style pads the sheet to whole pixels" {
  expect loose_style.text().contains("padding: 0 {padding_for(width)} {padding_for(height)} 0")
}

test "each band ends above its figure's square" {
  (band, place) = each((Band.header, Place.own_page), (Band.cover_title, Place.cover))
  frame = figure_frame(place)
  expect band.bottom < frame.y - frame.side / 2
}
