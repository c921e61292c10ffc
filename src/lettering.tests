import ./reading { between, number }

const heading = Field { x: 15, y: 20, width: 125, size: 8, is_bold: true }

fn attribute(svg: Html, name: Str) -> F64 { number(between(svg.text(), " {name}=\"", "\"")) }

test "a short text has the full size, and about its own width" {
  // In bold Helvetica of 8 mm, these are 35.6, 36.0 and 55.6 mm wide.
  for (text, natural_mm) in [("Rosette 7", 35.6), ("Mia's kite", 36.0), ("Zoë's windmill", 55.6)] {
    expect attribute(heading.filled(text), "font-size") == 8.0
    expect (attribute(heading.filled(text), "textLength") / natural_mm - 1.0).abs() < 0.03
  }
}

test "a wide text is set smaller, and fills its field" {
  svg = heading.filled(each("W", "語", "🌻").repeat(40))
  expect 2.5 < attribute(svg, "font-size") < 3.5
  expect 124.9 < attribute(svg, "textLength") <= 125.0
}

test "any text keeps to its field" (text: Text, is_bold: Bool, is_centered: Bool) {
  svg = Field { ..heading, is_bold, is_centered }.filled(text)
  (left, width) = (attribute(svg, "x"), attribute(svg, "textLength"))
  expect left >= 15.0 and left + width < 140.0001
  expect if is_centered { (left + width / 2.0 - 77.5).abs() < 0.001 } else { left == 15.0 }
}

test "markup in a text is only text" {
  expect heading.filled("<b>&amp;").text().ends_with(">&lt;b&gt;&amp;amp;</text>")
}
