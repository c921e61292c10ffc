// Room to color through the whole program: in a search, a `draw`, a `best` and the `cover`.
import server/scenarios { CommandResult, read_file, run_command }
import ./harness { expect_book, follow, listing_of, messages_of, with_tool }
import ./reading { between, outline_of, passes_both_tests }

test "each region on a saved page measures up, takes the dot and is counted" with scenarios {
  set_time_limit(120s)
  with_tool(() => {
    (option, least_mm) = each(("", 5.0), ("--min-width 10", 10.0))
    listing = run_command("{each(60, 90, 120)} 11 --pages 40 {option}").stdout.lines()
    expect listing.size >= 12

    for line in listing {
      svg = read_file("book/{line.cut(' ').0}") else panic("a listed page is missing")
      expect svg.contains(`width="210mm" height="279mm" viewBox="0 0 210 279"`)
      outline = outline_of(svg)
      expect outline.spots.all(spot => 15.0 <= spot.x <= 195.0 and 30.0 <= spot.y <= 210.0)

      regions = outline.regions()
      expect regions.all(region => passes_both_tests(region, least_mm))
      expect between(svg, `text-anchor="end">`, " region") == "{regions.size}"
    }
  })
}

test "figures with thin strips give way to the next richest" with scenarios {
  set_time_limit(120s)
  with_tool(() => {
    expect listing_of("120 13 --pages 4 --min-width 10") == [
      "rosette-120-01.svg  LLLRLLLR x3  27 regions in 5 shapes, richness 135",
      "rosette-120-02.svg  LRRLRRLLLLR x3  19 regions in 7 shapes, richness 133",
      "rosette-120-03.svg  LRLLLRRRR x3  21 regions in 6 shapes, richness 126",
      "rosette-120-04.svg  LRLRRLLL x3  25 regions in 5 shapes, richness 125",
    ]

    expect listing_of("90 13 --pages 4 --min-width 10") == [
      "rosette-90-01.svg  LLRRRLLLLLLLL x4  77 regions in 8 shapes, richness 616",
      "rosette-90-02.svg  LRLLLRRRRRRRL x4  69 regions in 7 shapes, richness 483",
      "rosette-90-03.svg  LLLRLLLLLLLLR x4  49 regions in 8 shapes, richness 392",
      "rosette-90-04.svg  LRRLRRRRRRRRR x4  49 regions in 7 shapes, richness 343",
    ]
  })
}

test "a search keeps a figure that's just wide enough" with scenarios {
  set_time_limit(120s)
  with_tool(() => {
    expect listing_of("120 7 --pages 3 --min-width 13") == [
      "rosette-120-01.svg  LRLLLLL x3  25 regions in 4 shapes, richness 100",
      "rosette-120-02.svg  LRRRRL x3  21 regions in 4 shapes, richness 84",
      "rosette-120-03.svg  LRRLLL x3  18 regions in 3 shapes, richness 54",
    ]

    second = listing_of("120 13 --pages 2 --min-width 6")[1]
    expect second.contains(" LLRRLRLLLRRRL ") and second.ends_with("richness 869")
  })
}

test "a figure stays for as long as the dot fits in it" with scenarios {
  with_tool(() => {
    expect listing_of("90 2 --min-width 91")
      == ["rosette-90-01.svg  L x4  1 region in 1 shape, richness 1"]

    expect listing_of("90 2 --min-width 90") == [
      "rosette-90-01.svg  L x4  1 region in 1 shape, richness 1",
      "rosette-90-02.svg  LL x2  1 region in 1 shape, richness 1",
    ]

    expect listing_of("90 4 --min-width 93") == [
      "rosette-90-01.svg  L x4  1 region in 1 shape, richness 1",
      "rosette-90-02.svg  LLR x4  1 region in 1 shape, richness 1",
      "rosette-90-03.svg  LRR x4  1 region in 1 shape, richness 1",
      "rosette-90-04.svg  LRRR x2  1 region in 1 shape, richness 1",
    ]

    expect listing_of("90 4 --min-width 94") == [
      "rosette-90-01.svg  L x4  1 region in 1 shape, richness 1",
      "rosette-90-02.svg  LLR x4  1 region in 1 shape, richness 1",
      "rosette-90-03.svg  LRR x4  1 region in 1 shape, richness 1",
    ]

    expect listing_of("90 5 --min-width 65") == [
      "rosette-90-01.svg  L x4  1 region in 1 shape, richness 1",
      "rosette-90-02.svg  LL x2  1 region in 1 shape, richness 1",
      "rosette-90-03.svg  LLR x4  1 region in 1 shape, richness 1",
      "rosette-90-04.svg  LRR x4  1 region in 1 shape, richness 1",
      "rosette-90-05.svg  LLLR x2  1 region in 1 shape, richness 1",
      "rosette-90-06.svg  LRRR x2  1 region in 1 shape, richness 1",
      "rosette-90-07.svg  LLRLR x4  1 region in 1 shape, richness 1",
      "rosette-90-08.svg  LLRRR x4  1 region in 1 shape, richness 1",
      "rosette-90-09.svg  LRLLR x4  1 region in 1 shape, richness 1",
      "rosette-90-10.svg  LRLRR x4  1 region in 1 shape, richness 1",
      "rosette-90-11.svg  LRRLL x4  1 region in 1 shape, richness 1",
      "rosette-90-12.svg  LRRLR x4  1 region in 1 shape, richness 1",
    ]
  })
}

test "no figure has room for a width over 180 mm" with scenarios {
  with_tool(() => {
    ran = run_command("90 3 --min-width 181")
    expect ran.exit_code == 1 and ran.stdout == ""
    expect messages_of(ran)
      == ["rosettes: every figure has a region that's narrower than --min-width"]
  })
}

test "a draw is held to --min-width" with scenarios {
  with_tool(() => {
    plan_text = "title Thin\nchapter A\ndraw 90 LLRL\n"
    expect follow(plan_text, "--min-width 30").exit_code == 0
    expect follow(plan_text, "--min-width {each(31, Int.max_value())}") == CommandResult {
      exit_code: 1,
      stderr: "rosettes: line 3: this figure has a region that's narrower than --min-width\n",
    }
  })
}

test "a draw and a best may be just wide enough" with scenarios {
  plan_text = "title Crayons\nchapter Ours\ndraw 120 LRLRRLLL Mia\nchapter Found\nbest 6 120 8\n"
  listing = """
    page 3  120 LRLRRLLL x3  25 regions in 5 shapes, richness 125
    page 4  120 LLLRLLLR x3  27 regions in 5 shapes, richness 135
    page 5  120 LRLRRRL x3  31 regions in 4 shapes, richness 124
    page 6  120 LRRLRRRR x3  19 regions in 6 shapes, richness 114
    page 7  120 LRLLLLL x3  25 regions in 4 shapes, richness 100
    page 8  120 LRLLRRL x3  22 regions in 4 shapes, richness 88
    page 9  120 LRRRRL x3  21 regions in 4 shapes, richness 84

    """

  with_tool(() => expect_book(plan_text, listing, "--min-width 10"))
}

test "a draw that's only a little past the allowance is refused" with scenarios {
  with_tool(() => {
    plan_text = "title Too thin\nchapter Ours\ndraw 120 LLRLRLLLRR Sam\n"
    expect follow(plan_text, "--min-width 26") == CommandResult {
      exit_code: 1,
      stderr: "rosettes: line 3: this figure has a region that's narrower than --min-width\n",
    }
  })
}

test "a cover is held to --min-width at its own size" with scenarios {
  with_tool(() => {
    plan_text = "title Thin\ncover 90 LLRL\nchapter A\ndraw 90 L\n"
    expect follow(plan_text, "--min-width 20").exit_code == 0
    expect follow(plan_text, "--min-width {each(21, Int.max_value())}") == CommandResult {
      exit_code: 1,
      stderr: "rosettes: line 2: at the cover's size, this figure has a region that's narrower than --min-width\n",
    }
  })
}

test "a cover may be just wide enough" with scenarios {
  plan_text = "title Just wide enough\ncover 120 LLLLRRLL\nchapter Ours\nbest 1 90 5\n"
  listing = """
    page 1  120 LLLLRRLL x3  13 regions in 5 shapes, richness 65
    page 3  90 LLRRL x4  13 regions in 3 shapes, richness 39

    """

  with_tool(() => expect_book(plan_text, listing))
}
