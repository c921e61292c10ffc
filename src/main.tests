// These tests run the real main on a simulated machine.
import server/scenarios { CommandResult, check_concurrent, read_file, run_command, write_file }
import ./page
import ./paper { Outline, between, left_turns_of, pages_of, texts_of }
import ./samples { figure_of }

fn with_tool(scene: fn()) {
  scenarios.run(main, autostart: false, files: [("notes.txt", "mine")], scene)
}

test "it saves the richest figures, and lists them" with scenarios {
  with_tool(() => {
    expect run_command("90 3 --pages 2") == CommandResult {
      stdout: """
        rosette-90-01.svg  LLL x4  4 regions in 1 shape, richness 4
        rosette-90-02.svg  L x4  1 region in 1 shape, richness 1

        """,
      stderr: "length 1: 1 of 1 close\nlength 2: 1 of 2 close\nlength 3: 4 of 4 close\n",
    }

    expect read_file("book/rosette-90-01.svg") == page.render(figure_of(:quarter, "LLL"), 1)
    expect read_file("book/rosette-90-02.svg") == page.render(figure_of(:quarter, "L"), 2)
    expect read_file("book/rosette-90-03.svg") is none
  })
}

test "README.md's example prints what's shown there" with scenarios {
  set_time_limit(120s)
  with_tool(() => {
    ran = run_command("60 13 --pages 3")
    expect ran.exit_code == 0
    expect ran.stdout.lines() == [
      "rosette-60-01.svg  LLRRRRLRRRRRR x6  73 regions in 13 shapes, richness 949",
      "rosette-60-02.svg  LRLLLLLRRRRRL x6  73 regions in 12 shapes, richness 876",
      "rosette-60-03.svg  LRLLLLLLLLLLL x6  67 regions in 8 shapes, richness 536",
    ]
  })
}

fn listing_of(arguments: Str) -> List<Text> {
  ran = run_command(arguments)
  expect ran.exit_code == 0
  ran.stdout.lines().map(line => copy line)
}

test "figures with thin strips give way to the next richest" with scenarios {
  set_time_limit(120s)
  with_tool(() => {
    expect listing_of("120 13 --pages 4 --min-width 10") == [
      "rosette-120-01.svg  LLLRLLLR x3  27 regions in 5 shapes, richness 135",
      "rosette-120-02.svg  LRRLRRLLLLR x3  19 regions in 7 shapes, richness 133",
      "rosette-120-03.svg  LRLLLRRRR x3  21 regions in 6 shapes, richness 126",
      "rosette-120-04.svg  LRLRRLLL x3  25 regions in 5 shapes, richness 125",
    ]

    expect listing_of("90 13 --pages 4 --min-width 10") == [
      "rosette-90-01.svg  LLRRRLLLLLLLL x4  77 regions in 8 shapes, richness 616",
      "rosette-90-02.svg  LRLLLRRRRRRRL x4  69 regions in 7 shapes, richness 483",
      "rosette-90-03.svg  LLLRLLLLLLLLR x4  49 regions in 8 shapes, richness 392",
      "rosette-90-04.svg  LRRLRRRRRRRRR x4  49 regions in 7 shapes, richness 343",
    ]
  })
}

test "a search keeps a figure that's just wide enough" with scenarios {
  set_time_limit(120s)
  with_tool(() => {
    expect listing_of("120 7 --pages 3 --min-width 13") == [
      "rosette-120-01.svg  LRLLLLL x3  25 regions in 4 shapes, richness 100",
      "rosette-120-02.svg  LRRRRL x3  21 regions in 4 shapes, richness 84",
      "rosette-120-03.svg  LRRLLL x3  18 regions in 3 shapes, richness 54",
    ]

    second = listing_of("120 13 --pages 2 --min-width 6")[1]
    expect second.contains(" LLRRLRLLLRRRL ") and second.ends_with("richness 869")
  })
}

test "a figure stays for as long as the dot fits in it" with scenarios {
  with_tool(() => {
    expect listing_of("90 2 --min-width 91")
      == ["rosette-90-01.svg  L x4  1 region in 1 shape, richness 1"]

    expect listing_of("90 2 --min-width 90") == [
      "rosette-90-01.svg  L x4  1 region in 1 shape, richness 1",
      "rosette-90-02.svg  LL x2  1 region in 1 shape, richness 1",
    ]

    expect listing_of("90 4 --min-width 93") == [
      "rosette-90-01.svg  L x4  1 region in 1 shape, richness 1",
      "rosette-90-02.svg  LLR x4  1 region in 1 shape, richness 1",
      "rosette-90-03.svg  LRR x4  1 region in 1 shape, richness 1",
      "rosette-90-04.svg  LRRR x2  1 region in 1 shape, richness 1",
    ]

    expect listing_of("90 4 --min-width 94") == [
      "rosette-90-01.svg  L x4  1 region in 1 shape, richness 1",
      "rosette-90-02.svg  LLR x4  1 region in 1 shape, richness 1",
      "rosette-90-03.svg  LRR x4  1 region in 1 shape, richness 1",
    ]

    expect listing_of("90 5 --min-width 65") == [
      "rosette-90-01.svg  L x4  1 region in 1 shape, richness 1",
      "rosette-90-02.svg  LL x2  1 region in 1 shape, richness 1",
      "rosette-90-03.svg  LLR x4  1 region in 1 shape, richness 1",
      "rosette-90-04.svg  LRR x4  1 region in 1 shape, richness 1",
      "rosette-90-05.svg  LLLR x2  1 region in 1 shape, richness 1",
      "rosette-90-06.svg  LRRR x2  1 region in 1 shape, richness 1",
      "rosette-90-07.svg  LLRLR x4  1 region in 1 shape, richness 1",
      "rosette-90-08.svg  LLRRR x4  1 region in 1 shape, richness 1",
      "rosette-90-09.svg  LRLLR x4  1 region in 1 shape, richness 1",
      "rosette-90-10.svg  LRLRR x4  1 region in 1 shape, richness 1",
      "rosette-90-11.svg  LRRLL x4  1 region in 1 shape, richness 1",
      "rosette-90-12.svg  LRRLR x4  1 region in 1 shape, richness 1",
    ]
  })
}

test "the defaults are 12 pages and 5 mm" with scenarios {
  set_time_limit(120s)
  with_tool(() => {
    CommandResult { exit_code, stdout: listing, .. } = run_command("60 9")
    expect exit_code == 0
    expect listing == """
      rosette-60-01.svg  LRLLLLL x6  31 regions in 6 shapes, richness 186
      rosette-60-02.svg  LLLLRRRRL x6  31 regions in 6 shapes, richness 186
      rosette-60-03.svg  LLLLRLLLR x6  25 regions in 5 shapes, richness 125
      rosette-60-04.svg  LLRLLLLLL x6  25 regions in 5 shapes, richness 125
      rosette-60-05.svg  LLRRLLLLL x6  25 regions in 5 shapes, richness 125
      rosette-60-06.svg  LRRLRRRRR x6  25 regions in 5 shapes, richness 125
      rosette-60-07.svg  LRRRLRRRR x6  25 regions in 5 shapes, richness 125
      rosette-60-08.svg  LRRRRRRRR x6  19 regions in 4 shapes, richness 76
      rosette-60-09.svg  LRLLLLLLL x6  18 regions in 3 shapes, richness 54
      rosette-60-10.svg  LLLRLLRL x3  10 regions in 4 shapes, richness 40
      rosette-60-11.svg  LLLLLLR x6  13 regions in 3 shapes, richness 39
      rosette-60-12.svg  LLLRRRL x6  13 regions in 3 shapes, richness 39

      """

    expect [4, 5, 6].filter(mm => run_command("60 9 --min-width {mm}").stdout == listing) == [5]
  })
}

test "each region on a saved page measures up, takes the dot and is counted" with scenarios {
  set_time_limit(120s)
  with_tool(() => {
    (option, least_mm) = each(("", 5.0), ("--min-width 10", 10.0))
    listing = run_command("{each(60, 90, 120)} 11 --pages 40 {option}").stdout.lines()
    expect listing.size >= 12

    for line in listing {
      svg = read_file("book/{line.cut(' ').0}") else panic("a listed page is missing")
      expect svg.contains(`width="210mm" height="279mm" viewBox="0 0 210 279"`)
      outline = Outline.on_page(svg)
      expect outline.spots.all(spot => 15.0 <= spot.x <= 195.0 and 30.0 <= spot.y <= 210.0)

      // Corners are rounded to a micron.
      regions = outline.regions()
      expect regions.all(region => region.width() > least_mm - 0.01 - 0.002)
      expect regions.all(region => region.fits_dot(least_mm - 0.01 - 0.002))
      expect between(svg, `text-anchor="end">`, " region") == "{regions.size}"
    }
  })
}

test "--out makes the folder that it names" with scenarios {
  with_tool(() => {
    expect run_command("120 1 --out class/spring").exit_code == 0
    expect read_file("class/spring/rosette-120-01.svg") is not none
  })
}

test "a folder is the same one however its path is spelled" with scenarios {
  with_tool(() => {
    out = each("a/.", "a/./.", "a/", "a/./", "./a/.", "a//.", "a/.//.")
    expect run_command("90 5 -n 5 --out {out}") == run_command("90 5 -n 5 --out plain")
    expect run_command("90 5 -n 2 --out {out}") == run_command("90 5 -n 2 --out plain")
    expect follow(square_plan, "--out {out}") == follow(square_plan, "--out plain")

    expect read_file("a/rosette-90-01.svg") is not none
    for name in List.filled_by(5, index => "rosette-90-0{index + 1}.svg") + ["book.html"] {
      expect read_file("a/{name}") == read_file("plain/{name}")
    }
  })
}

test "a wrong command line exits with 2, and names the mistake" with scenarios {
  with_tool(() => {
    for (arguments, mistake) in [
      ("45 3", "ANGLE must be 60, 90 or 120"),
      ("right 3", "ANGLE"),
      ("90", "MAX_LENGTH"),
      ("90 0", "MAX_LENGTH"),
      ("90 3 --pages 0", "--pages"),
      ("90 3 --min-width 0", "--min-width"),
      ("90 3 4", "too many arguments for ANGLE MAX_LENGTH: expected 2"),
      ("plan", "FILE"),
      ("plan missing.txt", "missing.txt"),
      ("plan notes.txt --pages 12", "--pages"),
      ("-n 3 plan notes.txt", "--pages"),
      ("plan notes.txt --min-width 0", "--min-width"),
    ] {
      ran = run_command(arguments)
      expect ran.exit_code == 2 and ran.stdout == ""
      expect ran.stderr.lines()[0].contains(mistake)
    }
  })
}

test "--pages is refused even with a good plan" with scenarios {
  with_tool(() => {
    ran = follow("title One\nchapter Ours\ndraw 90 L\n", "--pages 3")
    expect ran.exit_code == 2 and ran.stdout == ""
    expect ran.stderr.lines()[0].contains("--pages can't be used with a plan")
    expect read_file("book/book.html") is none
  })
}

test "no figure has room for a width over 180 mm" with scenarios {
  with_tool(() => {
    ran = run_command("90 3 --min-width 181")
    expect ran.exit_code == 1 and ran.stdout == ""
    expect messages_of(ran)
      == ["rosettes: every figure has a region that's narrower than --min-width"]
  })
}

test "with nothing to color it exits with 1, and keeps the earlier book" with scenarios {
  with_tool(() => {
    expect run_command("90 1 --min-width 180").exit_code == 0
    expect run_command("90 1 --min-width {each(181, Int.max_value())}") == CommandResult {
      exit_code: 1,
      stderr: "length 1: 1 of 1 close\nrosettes: every figure has a region that's narrower than --min-width\n",
    }

    expect read_file("book/rosette-90-01.svg") is not none
  })
}

test "a folder that can't be made exits with 3, before the search" with scenarios {
  with_tool(() => {
    ran = run_command("90 3 --out notes.txt")
    expect ran.exit_code == 3 and ran.stdout == ""
    expect ran.stderr.starts_with("rosettes: \"notes.txt\": ")
  })
}

test "a page that can't be saved exits with 3, and nothing is listed" with scenarios {
  with_tool(() => {
    write_file("book/rosette-90-02.svg/notes.txt", "a folder is in the page's way")
    ran = run_command("90 3")
    expect ran.exit_code == 3 and ran.stdout == ""
    expect ran.stderr.lines().last() == `rosettes: "book/rosette-90-02.svg": it's a folder`
  })
}

fn saved_pages() -> List<Text?> {
  List.filled_by(3, index => read_file("book/rosette-90-0{index + 1}.svg"))
}

test "a full disk exits with 3, and keeps the earlier book" with scenarios {
  with_tool(() => {
    expect run_command("90 3 --pages 3").exit_code == 0
    earlier = saved_pages()

    scenarios.set_disk_fault(:full)
    ran = run_command("90 5 --pages 2")
    expect ran.exit_code == 3 and ran.stdout == ""
    expect saved_pages() == earlier
  })
}

test "whatever stops a run, each page is whole, and another run mends the book" with scenarios {
  with_tool(() => {
    expect run_command("90 5 --pages 2").exit_code == 0
    wanted = saved_pages()
    expect run_command("90 3 --pages 3").exit_code == 0
    earlier = saved_pages()

    ran = simulate(() => run_command("90 5 --pages 2"))
    for index, saved in saved_pages() {
      expect saved == wanted[index] or (ran.exit_code != 0 and saved == earlier[index])
    }

    // The earlier book's last page only goes once the new book is all there.
    expect saved_pages()[2] is not none or saved_pages() == wanted

    expect run_command("90 5 --pages 2").exit_code == 0
    expect saved_pages() == wanted
  })
}

test "a shorter book replaces a longer one, and leaves other files alone" with scenarios {
  with_tool(() => {
    others = ["rosette-60-03.svg", "rosette-90-3.svg", "rosette-90-03", "my-rosette-90-03.svg"]
    expect run_command("90 3 --pages 3").exit_code == 0
    for name in others { write_file("book/{name}", "mine") }

    ran = run_command("90 5 --pages 2")
    expect ran.exit_code == 0 and messages_of(ran) == ["rosettes: removed rosette-90-03.svg"]
    expect read_file("book/rosette-90-02.svg") is not none
    expect read_file("book/rosette-90-03.svg") is none
    for name in others { expect read_file("book/{name}") == "mine" }
  })
}

test "each page that's removed is named, even one that was colored" with scenarios {
  with_tool(() => {
    expect run_command("90 5 -n 5").exit_code == 0
    fifth = read_file("book/rosette-90-05.svg") else panic("the page wasn't saved")
    write_file("book/rosette-90-05.svg", fifth.replace(`fill="none"`, `fill="red"`))

    ran = run_command("90 5 -n 2")
    expect ran.exit_code == 0 and ran.stdout.lines().size == 2
    expect read_file("book/rosette-90-05.svg") is none
    expect messages_of(ran) == [
      "rosettes: removed rosette-90-03.svg",
      "rosettes: removed rosette-90-04.svg",
      "rosettes: removed rosette-90-05.svg",
    ]

    expect messages_of(run_command("90 5 -n 2")) == []
  })
}

// Part of a page, as it was saved before pages had a style.
const unstyled_page = """
  <svg xmlns="http://www.w3.org/2000/svg" width="210mm" height="279mm" viewBox="0 0 210 279" font-family="Helvetica, Arial, sans-serif" stroke-linejoin="round" stroke-linecap="round">
  <title>Rosette 2</title>
  <rect width="210" height="279" fill="white"/>
  <text x="15" y="20" font-size="8" font-weight="bold">Rosette 2</text>
  <text x="195" y="20" font-size="4" text-anchor="end">1 region in 1 shape</text>
  <polygon points="15.000,210.000 195.000,210.000 195.000,30.000 15.000,30.000" fill="none" stroke="black" stroke-width="0.6"/>
  <text x="70" y="223" font-size="5" font-weight="bold">Walking recipe</text>
  <text x="70" y="229" font-size="3.6">Start at the dot. Walk each number of steps, then turn 90° left or right.</text>
  <text x="70" y="234" font-size="3.6">Walk the whole list 4 times. A step in the big picture is 180.0 mm.</text>
  <text x="70" y="243" font-size="4.17" font-weight="bold" class="moves">1 left</text>
  </svg>
  """

test "a page that an earlier version saved is removed and named too" with scenarios {
  with_tool(() => {
    write_file("book/rosette-90-02.svg", unstyled_page)
    expect messages_of(run_command("90 1")) == ["rosettes: removed rosette-90-02.svg"]
    expect read_file("book/rosette-90-02.svg") is none
  })
}

test "a page is named even if its removal can't be synced" with scenarios {
  with_tool(() => {
    expect run_command("90 5 -n 5").exit_code == 0
    scenarios.set_disk_fault(:error_after(each(0..10)), optional: true)
    messages = messages_of(run_command("90 1"))

    names = List.filled_by(5, index => "rosette-90-0{index + 1}.svg")
    gone = names.filter(name => read_file("book/{name}") is none)
    expect messages.filter(line => line.starts_with("rosettes: removed "))
      == gone.map(name => "rosettes: removed {name}")
  })
}

test "a page that was renamed to keep it outlasts the next book" with scenarios {
  with_tool(() => {
    expect run_command("90 5 --pages 1").exit_code == 0
    favorite = read_file("book/rosette-90-01.svg") else panic("the page wasn't saved")
    write_file("book/rosette-90-2026.svg", favorite)

    expect run_command("90 3 --pages 1").exit_code == 0
    expect read_file("book/rosette-90-2026.svg") == favorite
  })
}

test "two runs at once don't mix their pages" with scenarios {
  with_tool(() => check_concurrent("90 3 --pages 3", "90 5 --pages 2 {each("", "--out book/.")}"))
}

fn follow(plan_text: Str, options: Str = "") -> CommandResult {
  write_file("plan.txt", plan_text)
  run_command("plan plan.txt {options}")
}

// What's on standard error, apart from the progress.
fn messages_of(ran: CommandResult) -> List<Text> {
  ran.stderr.lines().filter(line => not line.starts_with("length ")).map(line => copy line)
}

// Each listed figure has to be on the sheet that the listing gives, and the last on the last.
fn expect_book(ran: CommandResult, listing: Str, folder: Str = "book") {
  expect ran.exit_code == 0 and ran.stdout == listing
  pages = pages_of(read_file("{folder}/book.html") else panic("the book wasn't saved"))
  for line in listing.lines() {
    [_, number, degrees, letters, ..] = line.words().list() else panic("the line is too short")
    svg = pages[(number.to_int() else panic("the line has no page")) - 1]
    if number == "1" {
      // The cover has no recipe to read.
      expect left_turns_of(svg)[..letters.size] == letters.bytes.map(letter => letter == 'L')
      continue
    }

    moves = texts_of(svg).filter(text => text[0].is_digit() and not text.contains("region"))
    turns = moves.join(" · ").split_text(" · ").map(move => move.ends_with("left"))
    expect turns == letters.bytes.map(letter => letter == 'L')
    expect svg.contains("then turn {degrees}°") and texts_of(svg).last() == "Page {number}"
  }

  expect listing.lines().last()?.starts_with("page {pages.size} ") == true
}

test "README.md's plan makes the book that's shown there" with scenarios {
  with_tool(() => {
    plan_text = """
      title Class 4's Rosettes
      chapter Warming up
      best 2 90 5
      draw 120 RLRR Mia's kite
      chapter Harder
      best 3 60 9

      """

    listing = """
      page 3  90 LLRRL x4  13 regions in 3 shapes, richness 39
      page 4  90 LLLLR x4  9 regions in 3 shapes, richness 27
      page 5  120 RLRR x3  7 regions in 2 shapes, richness 14
      page 6  60 LRLLLLL x6  31 regions in 6 shapes, richness 186
      page 7  60 LLLLRRRRL x6  31 regions in 6 shapes, richness 186
      page 8  60 LLLLRLLLR x6  25 regions in 5 shapes, richness 125

      """

    ran = follow(plan_text)
    expect_book(ran, listing)
    expect messages_of(ran) == []
  })
}

test "each best passes over what the draws, and the bests above it, have taken" with scenarios {
  with_tool(() => {
    plan_text = [
      "# Spring term",
      "title Squares & <more>",
      "",
      "chapter Short",
      "best  2  90  5",
      "chapter Long",
      "best 6 90 7",
      "chapter Our own",
      "draw 90 RRLLR Zoë's windmill",
      "draw 90 LLRRRRL",
    ]
      .map(line => "{line}\r\n")
      .join("")

    listing = """
      page 3  90 LLLLR x4  9 regions in 3 shapes, richness 27
      page 4  90 LRRRR x4  9 regions in 2 shapes, richness 18
      page 5  90 LLLLRRR x4  13 regions in 4 shapes, richness 52
      page 6  90 LLRRLLL x4  13 regions in 4 shapes, richness 52
      page 7  90 LRLLLLL x4  13 regions in 4 shapes, richness 52
      page 8  90 LRRLLLL x4  13 regions in 4 shapes, richness 52
      page 9  90 LLLLLLR x4  9 regions in 3 shapes, richness 27
      page 10  90 LLLRLLR x4  9 regions in 3 shapes, richness 27
      page 11  90 RRLLR x4  13 regions in 3 shapes, richness 39
      page 12  90 LLRRRRL x4  16 regions in 3 shapes, richness 48

      """

    ran = follow(plan_text)
    expect_book(ran, listing)
    expect messages_of(ran) == []
  })
}

test "a 31st line of contents moves every figure on by a page" with scenarios {
  with_tool(() => {
    plan_text = """
      title Thirty-one lines
      chapter Triangles
      best 14 120 6
      chapter Squares
      best 15 90 7

      """

    listing = """
      page 4  120 LRRRRL x3  21 regions in 4 shapes, richness 84
      page 5  120 LRRLLL x3  18 regions in 3 shapes, richness 54
      page 6  120 LRLLLL x3  15 regions in 3 shapes, richness 45
      page 7  120 LRRLRR x3  10 regions in 4 shapes, richness 40
      page 8  120 LRLLRL x3  13 regions in 3 shapes, richness 39
      page 9  120 LRLRLL x3  13 regions in 3 shapes, richness 39
      page 10  120 LLRRL x3  12 regions in 3 shapes, richness 36
      page 11  120 LLLLRL x3  9 regions in 3 shapes, richness 27
      page 12  120 LRLRL x3  12 regions in 2 shapes, richness 24
      page 13  120 LLLRLR x3  7 regions in 3 shapes, richness 21
      page 14  120 LLLRRL x3  7 regions in 3 shapes, richness 21
      page 15  120 LLRRLL x3  7 regions in 3 shapes, richness 21
      page 16  120 LLRRRR x3  7 regions in 3 shapes, richness 21
      page 17  120 LRRRRR x3  7 regions in 3 shapes, richness 21
      page 18  90 LLLLRRR x4  13 regions in 4 shapes, richness 52
      page 19  90 LLRRLLL x4  13 regions in 4 shapes, richness 52
      page 20  90 LRLLLLL x4  13 regions in 4 shapes, richness 52
      page 21  90 LRRLLLL x4  13 regions in 4 shapes, richness 52
      page 22  90 LLLRRRL x4  16 regions in 3 shapes, richness 48
      page 23  90 LLRRL x4  13 regions in 3 shapes, richness 39
      page 24  90 LLLLR x4  9 regions in 3 shapes, richness 27
      page 25  90 LLLLLLR x4  9 regions in 3 shapes, richness 27
      page 26  90 LLLRLLR x4  9 regions in 3 shapes, richness 27
      page 27  90 LLRRLRL x4  9 regions in 3 shapes, richness 27
      page 28  90 LLRRRLL x4  9 regions in 3 shapes, richness 27
      page 29  90 LRLLRRL x4  9 regions in 3 shapes, richness 27
      page 30  90 LRRLRRR x4  9 regions in 3 shapes, richness 27
      page 31  90 LRRRRRR x4  9 regions in 3 shapes, richness 27
      page 32  90 LLLLLLL x4  12 regions in 2 shapes, richness 24

      """

    ran = follow(plan_text)
    expect_book(ran, listing)
    expect messages_of(ran) == []
  })
}

test "a best that runs short adds what there is, and warns" with scenarios {
  with_tool(() => {
    plan_text = """
      title Thick crayons
      chapter All there are
      best 40 90 3
      draw 120 L

      """

    listing = """
      page 3  90 L x4  1 region in 1 shape, richness 1
      page 4  90 LLR x4  1 region in 1 shape, richness 1
      page 5  90 LRR x4  1 region in 1 shape, richness 1
      page 6  120 L x3  1 region in 1 shape, richness 1

      """

    ran = follow(plan_text, "--min-width 100 --out spring")
    expect_book(ran, listing, "spring")
    expect messages_of(ran) == ["rosettes: line 3: warning: found only 3 of 40 figures"]
  })
}

test "the cover's figure is listed first" with scenarios {
  with_tool(() => {
    plan_text = """
      title Class 4's Rosettes
      cover 90 LLLLRRR
      chapter Warming up
      best 2 90 5

      """

    listing = """
      page 1  90 LLLLRRR x4  13 regions in 4 shapes, richness 52
      page 3  90 LLRRL x4  13 regions in 3 shapes, richness 39
      page 4  90 LLLLR x4  9 regions in 3 shapes, richness 27

      """

    ran = follow(plan_text)
    expect_book(ran, listing)
    expect messages_of(ran) == []
  })
}

test "a best passes over the mirror image of the cover's figure" with scenarios {
  with_tool(() => {
    plan_text = "title Mirror\ncover 90 RRLLR\nchapter Found\nbest 2 90 5\n"
    listing = """
      page 1  90 RRLLR x4  13 regions in 3 shapes, richness 39
      page 3  90 LLLLR x4  9 regions in 3 shapes, richness 27
      page 4  90 LRRRR x4  9 regions in 2 shapes, richness 18

      """

    expect_book(follow(plan_text), listing)
  })
}

test "a draw may close in one round, or have 24 turns" with scenarios {
  with_tool(() => {
    plan_text = """
      \u{feff}title Odd walks
      chapter Ours
      draw 90 LLLRLLLR Mia's #1
      draw 120 RRRRRRRRRRRRRRRRRRRRRRRL The longest list

      """

    listing = """
      page 3  90 LLLRLLLR x1  1 region in 1 shape, richness 1
      page 4  120 RRRRRRRRRRRRRRRRRRRRRRRL x3  85 regions in 14 shapes, richness 1190

      """

    expect_book(follow(plan_text, "--min-width 1"), listing)
  })
}

test "a cover may follow a comment, and start with a right turn" with scenarios {
  with_tool(() => {
    plan_text = [
      "title Spring",
      "",
      "# Mia won the vote",
      "cover  120  RLRR",
      "chapter Ours",
      "draw 90 RRLLR Zoë's windmill",
      "chapter Harder",
      "best 2 60 9",
    ]
      .map(line => "{line}\r\n")
      .join("")

    listing = """
      page 1  120 RLRR x3  7 regions in 2 shapes, richness 14
      page 3  90 RRLLR x4  13 regions in 3 shapes, richness 39
      page 4  60 LRLLLLL x6  31 regions in 6 shapes, richness 186
      page 5  60 LLLLRRRRL x6  31 regions in 6 shapes, richness 186

      """

    ran = follow(plan_text, "--min-width 3")
    expect_book(ran, listing)
    expect messages_of(ran) == []
  })
}

test "the cover takes no line in the contents" with scenarios {
  with_tool(() => {
    plan_text = """
      title Thirty lines
      cover 60 RRL
      chapter Triangles
      best 14 120 6
      chapter Squares
      best 14 90 7

      """

    listing = """
      page 1  60 RRL x6  1 region in 1 shape, richness 1
      page 3  120 LRRRRL x3  21 regions in 4 shapes, richness 84
      page 4  120 LRRLLL x3  18 regions in 3 shapes, richness 54
      page 5  120 LRLLLL x3  15 regions in 3 shapes, richness 45
      page 6  120 LRRLRR x3  10 regions in 4 shapes, richness 40
      page 7  120 LRLLRL x3  13 regions in 3 shapes, richness 39
      page 8  120 LRLRLL x3  13 regions in 3 shapes, richness 39
      page 9  120 LLRRL x3  12 regions in 3 shapes, richness 36
      page 10  120 LLLLRL x3  9 regions in 3 shapes, richness 27
      page 11  120 LRLRL x3  12 regions in 2 shapes, richness 24
      page 12  120 LLLRLR x3  7 regions in 3 shapes, richness 21
      page 13  120 LLLRRL x3  7 regions in 3 shapes, richness 21
      page 14  120 LLRRLL x3  7 regions in 3 shapes, richness 21
      page 15  120 LLRRRR x3  7 regions in 3 shapes, richness 21
      page 16  120 LRRRRR x3  7 regions in 3 shapes, richness 21
      page 17  90 LLLLRRR x4  13 regions in 4 shapes, richness 52
      page 18  90 LLRRLLL x4  13 regions in 4 shapes, richness 52
      page 19  90 LRLLLLL x4  13 regions in 4 shapes, richness 52
      page 20  90 LRRLLLL x4  13 regions in 4 shapes, richness 52
      page 21  90 LLLRRRL x4  16 regions in 3 shapes, richness 48
      page 22  90 LLRRL x4  13 regions in 3 shapes, richness 39
      page 23  90 LLLLR x4  9 regions in 3 shapes, richness 27
      page 24  90 LLLLLLR x4  9 regions in 3 shapes, richness 27
      page 25  90 LLLRLLR x4  9 regions in 3 shapes, richness 27
      page 26  90 LLRRLRL x4  9 regions in 3 shapes, richness 27
      page 27  90 LLRRRLL x4  9 regions in 3 shapes, richness 27
      page 28  90 LRLLRRL x4  9 regions in 3 shapes, richness 27
      page 29  90 LRRLRRR x4  9 regions in 3 shapes, richness 27
      page 30  90 LRRRRRR x4  9 regions in 3 shapes, richness 27

      """

    ran = follow(plan_text)
    expect_book(ran, listing)
    expect messages_of(ran) == []
  })
}

test "a plan's first fault is reported, nothing is listed, and the earlier book stays"
    with scenarios {
  cases: List<(Str, Int, Str)> = [
    (
      "title Twins\nchapter Ours\ndraw 120 LLRRL Ana\n\ndraw 120 RLLLR Ben\n",
      1,
      "line 5: this is the same figure as line 3",
    ),
    (
      "title Lost turtle\nchapter Ours\nbest 1 60 40\ndraw 90 LR Sam\n",
      1,
      "line 4: this walk never closes",
    ),
    (
      "title Nothing left\nchapter First\nbest 1 90 1\nchapter Ours\ndraw 90 R A square\n",
      1,
      "line 3: every figure of this search is already in the book, or too thin to color",
    ),
    (
      "title Gaps\nchapter First\ndraw 90 LR\n# to do\nchapter Empty\nchapter Last\nbest 1 90 5\n",
      2,
      "line 5: this chapter has no figure",
    ),
    ("title Nothing yet\n", 2, "the plan has no chapter"),
    (
      "title Short\nchapter A\nbest 9 90 1\nbest 1 90 1\n",
      1,
      "line 4: every figure of this search is already in the book, or too thin to color",
    ),
    (
      "title Lost turtle\ncover 90 LR\nchapter Ours\nbest 1 60 40\ndraw 120 LR Sam\n",
      1,
      "line 2: this walk never closes",
    ),
    (
      "title Two covers\ncover 90 LR\n\ncover 120 RLRR\nchapter Ours\nbest 1 90 5\n",
      2,
      "line 4: the plan already has a cover",
    ),
    (
      "title Too late\nchapter Ours\ncover 120 RLRR\nbest 1 90 5\n",
      2,
      "line 3: the cover must come before the first chapter",
    ),
    (
      "title Named\ncover 120 RLRR Mia's kite\nchapter Ours\nbest 1 90 5\n",
      2,
      "line 2: expected cover ANGLE TURNS",
    ),
    ("title Only a cover\ncover 120 RLRR\n", 2, "the plan has no chapter"),
    (
      "title Twins\ncover 120 LLRRL\nchapter Ours\ndraw 120 RLLLR Ben\n",
      1,
      "line 4: this is the same figure as line 2",
    ),
  ]

  with_tool(() => {
    write_file("book/book.html", "earlier")
    for (plan_text, exit_code, message) in cases {
      ran = follow(plan_text)
      expect ran.exit_code == exit_code and ran.stdout == ""
      expect messages_of(ran) == ["rosettes: {message}"]
      expect read_file("book/book.html") == "earlier"
    }
  })
}

test "a draw is held to --min-width" with scenarios {
  with_tool(() => {
    plan_text = "title Thin\nchapter A\ndraw 90 LLRL\n"
    expect follow(plan_text, "--min-width 30").exit_code == 0
    expect follow(plan_text, "--min-width {each(31, Int.max_value())}") == CommandResult {
      exit_code: 1,
      stderr: "rosettes: line 3: this figure has a region that's narrower than --min-width\n",
    }
  })
}

test "a cover is held to --min-width at its own size" with scenarios {
  with_tool(() => {
    plan_text = "title Thin\ncover 90 LLRL\nchapter A\ndraw 90 L\n"
    expect follow(plan_text, "--min-width 20").exit_code == 0
    expect follow(plan_text, "--min-width {each(21, Int.max_value())}") == CommandResult {
      exit_code: 1,
      stderr: "rosettes: line 2: at the cover's size, this figure has a region that's narrower than --min-width\n",
    }
  })
}

test "a draw and a best may be just wide enough" with scenarios {
  with_tool(() => {
    plan_text = "title Crayons\nchapter Ours\ndraw 120 LRLRRLLL Mia\nchapter Found\nbest 6 120 8\n"
    listing = """
      page 3  120 LRLRRLLL x3  25 regions in 5 shapes, richness 125
      page 4  120 LLLRLLLR x3  27 regions in 5 shapes, richness 135
      page 5  120 LRLRRRL x3  31 regions in 4 shapes, richness 124
      page 6  120 LRRLRRRR x3  19 regions in 6 shapes, richness 114
      page 7  120 LRLLLLL x3  25 regions in 4 shapes, richness 100
      page 8  120 LRLLRRL x3  22 regions in 4 shapes, richness 88
      page 9  120 LRRRRL x3  21 regions in 4 shapes, richness 84

      """

    expect_book(follow(plan_text, "--min-width 10"), listing)
  })
}

test "a cover may be just wide enough" with scenarios {
  with_tool(() => {
    plan_text = "title Just wide enough\ncover 120 LLLLRRLL\nchapter Ours\nbest 1 90 5\n"
    listing = """
      page 1  120 LLLLRRLL x3  13 regions in 5 shapes, richness 65
      page 3  90 LLRRL x4  13 regions in 3 shapes, richness 39

      """

    expect_book(follow(plan_text), listing)
  })
}

test "a draw that's only a little past the allowance is refused" with scenarios {
  with_tool(() => {
    plan_text = "title Too thin\nchapter Ours\ndraw 120 LLRLRLLLRR Sam\n"
    expect follow(plan_text, "--min-width 26") == CommandResult {
      exit_code: 1,
      stderr: "rosettes: line 3: this figure has a region that's narrower than --min-width\n",
    }
  })
}

test "pasted spaces are ordinary spaces" with scenarios {
  with_tool(() => {
    (first, second) = ("a".repeat(20), "b".repeat(19))
    plan_text = [
      "title\u{a0}Pasted",
      "\u{a0}",
      "\u{3000}# from the class list",
      "\u{2003}chapter\u{202f}Ours",
      "draw 90 LRR \u{a0}",
      "draw\u{a0}90\u{2009}L\u{3000}Mia",
      "draw 120 RLRR {first}\u{a0} \u{3000}{second}\u{a0}",
      "best 1 90 5\u{a0}\n",
    ].join("\n")

    listing = """
      page 3  90 LRR x4  1 region in 1 shape, richness 1
      page 4  90 L x4  1 region in 1 shape, richness 1
      page 5  120 RLRR x3  7 regions in 2 shapes, richness 14
      page 6  90 LLRRL x4  13 regions in 3 shapes, richness 39

      """

    expect_book(follow(plan_text), listing)
    pages = pages_of(read_file("book/book.html") else panic("the book wasn't saved"))
    expect texts_of(pages[1]).join("|")
      == "Contents|Ours|3|Rosette 1|3|Mia|4|{first} {second}|5|Rosette 4|6|Page 2"
  })
}

test "a chapter whose title is only pasted spaces is refused" with scenarios {
  with_tool(() => {
    expect follow("title Blank chapter\nchapter \u{a0}\u{3000}\ndraw 90 L\n") == CommandResult {
      exit_code: 2,
      stderr: "rosettes: line 2: a title or a name must have 1 to 40 characters\n",
    }
  })
}

test "the help has the cover line" with scenarios {
  with_tool(() => {
    expect run_command(each("--help", "plan --help")).stdout.contains("cover ANGLE TURNS")
  })
}

const square_plan = "title One\nchapter A\ndraw 90 L\n"

test "a book that can't be saved exits with 3, unless the plan has a fault" with scenarios {
  with_tool(() => {
    ran = follow(square_plan, "--out notes.txt")
    expect ran.exit_code == 3 and ran.stdout == ""
    expect ran.stderr.starts_with("rosettes: \"notes.txt\": ")
    expect follow("{square_plan}best 1 90 1", "--out notes.txt").exit_code == 1
  })
}

test "on a full disk, a plan exits with 3 and keeps the earlier book" with scenarios {
  with_tool(() => {
    write_file("book/book.html", "earlier")
    write_file("plan.txt", square_plan)
    scenarios.set_disk_fault(:full)
    ran = run_command("plan plan.txt")
    expect ran.exit_code == 3 and ran.stdout == ""
    expect read_file("book/book.html") == "earlier"
  })
}

test "whatever stops a plan, book.html is the old one or the new one" with scenarios {
  set_time_limit(120s)
  with_tool(() => {
    write_file("book/book.html", "earlier")
    write_file("plan.txt", square_plan)
    scenarios.check_all_or_nothing("plan plan.txt")
  })
}

test "a plan and loose pages leave each other's files alone" with scenarios {
  with_tool(() => {
    expect run_command("90 3 --pages 3").exit_code == 0
    loose = saved_pages()
    expect follow(square_plan).exit_code == 0
    expect saved_pages() == loose

    planned = read_file("book/book.html")
    expect run_command("90 3 --pages 1").exit_code == 0
    expect read_file("book/book.html") == planned
  })
}

test "two plans at once leave one whole book" with scenarios {
  with_tool(() => {
    write_file("one.txt", square_plan)
    write_file("two.txt", "title Two\nchapter B\ndraw 60 L\n")
    check_concurrent("plan one.txt", "plan two.txt")
  })
}
