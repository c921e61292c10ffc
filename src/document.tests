// These tests read the HTML as a teacher would, knowing nothing but what's on its pages.
import codec
import sha256
import ./choice { Unmet }
import ./reading {
  between, left_turns_of, outline_of, pages_of, passes_both_tests, points_of, texts_of,
}
import ./samples { ShortList, figure_of, layout_of, letters_of }
import ./walk { Angle }

fn pages_for(plan_text: Str) -> List<Text> { pages_of(render(layout_of(plan_text))) }

const two_chapters =
  "title Ours\nchapter Easy\nbest 1 90 5\ndraw 120 RLRR Kite\nchapter Hard\ndraw 60 L"

test "a book has a cover, the contents, and a page for each figure" {
  [cover_page, contents, first, second, third] =
    pages_for(two_chapters) else panic("the book should have five pages")

  expect texts_of(cover_page) == ["Ours", "Name"] and cover_page.contains("<line ")
  expect texts_of(contents).join("|")
    == "Contents|Easy|3|Rosette 1|3|Kite|4|Hard|5|Rosette 3|5|Page 2"

  expect texts_of(first)[..2] == ["Easy", "Rosette 1"] and texts_of(first).last() == "Page 3"
  expect texts_of(second)[..2] == ["Easy", "Kite"] and texts_of(second).last() == "Page 4"
  expect texts_of(third)[..2] == ["Hard", "Rosette 3"] and texts_of(third).last() == "Page 5"
}

// This guards what the other tests don't read: the style, and the place and size of each text and
// line. After a change that's meant, look at the book in a browser, and then update the checksum.
test "no byte of a book with a bare cover changes unnoticed" {
  expect codec.hex(sha256.sha256(render(layout_of(two_chapters))))
    == "8b660e94468067cd3d9bb281949364738ee815a70fb5156b3469987bf6185c65"
}

test "a cover has its title, then its figure, then the name line, and nothing else" {
  svg = pages_for("title Ours\ncover 90 L\nchapter A\ndraw 60 L")[0]
  expect texts_of(svg) == ["Ours", "Name"]
  expect ["<polygon ", "<line ", "<polyline ", "<circle "].map(tag => svg.count(tag))
    == [1, 1, 0, 0]
  expect points_of(svg, "polygon") == [(45.0, 200.0), (165.0, 200.0), (165.0, 80.0), (45.0, 80.0)]
  expect between(svg, "<polygon ", "/>").ends_with(`fill="none" stroke="black" stroke-width="0.6"`)
  expect svg.split_text("<text ").list()[1..].map(text => between(text, ` y="`, `"`))
    == ["55", "235"]
}

test "a cover's figure changes no other page" {
  covered = two_chapters.replace("chapter Easy", "cover 90 LLLLRRR\nchapter Easy")
  expect pages_for(covered)[1..] == pages_for(two_chapters)[1..]
}

test "a cover's figure turns as written, fills its square and can be colored" (
  angle: Angle,
  turns: ShortList,
) {
  set_time_limit(120s)
  inside = if angle is :quarter { "60 L" } else { "90 L" }
  pages = pages_for(
    "title T\ncover {angle.degrees} {letters_of(turns)}\nchapter A\ndraw {inside}"
  ) catch Unmet { line: 2, .. } {
    return
  }

  for index, is_left in left_turns_of(pages[0]) {
    expect is_left == (turns[index % turns.size] is :left)
  }

  corners = points_of(pages[0], "polygon")
  (xs, ys) = (corners.map(at => at.0).sorted(), corners.map(at => at.1).sorted())
  last = corners.size - 1
  expect ((xs[0] + xs[last]) / 2.0 - 105.0).abs() < 0.001

  // Each step is rounded down by under a micron, and each corner to the nearest.
  side = max(xs[last] - xs[0], ys[last] - ys[0])
  step = (corners[1].0 - corners[0].0).hypot(corners[1].1 - corners[0].1)
  expect 119.999 - 0.001 * side / step < side < 120.001

  expect outline_of(pages[0]).regions().all(region => passes_both_tests(region, 5.0))
}

test "under its heading, a figure has the same page as a loose one" {
  kite = pages_for(two_chapters)[3]
  loose = page.render(figure_of(:third, "RLRR"), 2)
  expect kite.contains(between(loose, "Rosette 2</text>", "</svg>"))
  expect kite.starts_with(between(loose, "<svg", "<title>"))
}

test "each line of the contents leads to the sheet that has its heading, or opens its chapter" {
  set_time_limit(120s)
  count = each(1, 24, 25, 26, 27, 28, 29, 30, 54, 55, 56)
  pages = pages_for(
    "title T\nchapter A\nbest {count} 90 9\nchapter B\nbest 2 60 5\nchapter C\ndraw 120 L"
  )
  contents = pages.filter(svg => texts_of(svg)[0] == "Contents")
  expect contents.size == (count + 6).ceil_div(30)
  expect pages.size == 1 + contents.size + count + 3

  lines = contents.flat_map(svg => svg.split_text(`class="reference"`).map(texts_of).split_off(1))
  expect lines.size == count + 6
  for line in lines {
    number = line[1].to_int() else panic("a line of the contents has no page")
    texts = texts_of(pages[number - 1])
    expect texts.last() == "Page {number}"
    if ["A", "B", "C"].has(line[0]) {
      expect texts[0] == line[0] and texts_of(pages[number - 2])[0] != line[0]
    } else {
      expect texts[1] == line[0]
    }
  }
}

test "texts print as they're typed" {
  text = each("Squares & <more>", "&amp; \"Zoë's\"", "</title></svg><script>", `<!-- {1}`)
  cover = each("", "cover 60 L")
  html = render(layout_of("title {text}\n{cover}\nchapter {text}\ndraw 90 L {text}"))
  expect pages_of(html).map(svg => texts_of(svg).count(shown => shown == text)) == [1, 2, 2]
  expect not html.contains("<script") and not html.contains("<!--")
}

test "the file needs no other" {
  html = render(layout_of(two_chapters))
  expect html.contains(`<meta charset="utf-8">`)
  expect not ["src=", "href=", "url(", "@import"].any(link => html.contains(link))
}
