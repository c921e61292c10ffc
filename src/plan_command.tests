// What a plan lists and saves, and how its faults are reported.
import server/scenarios { CommandResult, read_file, write_file }
import ./harness { expect_book, follow, messages_of, saved_book, with_tool }
import ./reading { texts_of }

test "README.md's plan makes the book that's shown there" with scenarios {
  plan_text = """
    title Class 4's Rosettes
    chapter Warming up
    best 2 90 5
    draw 120 RLRR Mia's kite
    chapter Harder
    best 3 60 9

    """

  listing = """
    page 3  90 LLRRL x4  13 regions in 3 shapes, richness 39
    page 4  90 LLLLR x4  9 regions in 3 shapes, richness 27
    page 5  120 RLRR x3  7 regions in 2 shapes, richness 14
    page 6  60 LRLLLLL x6  31 regions in 6 shapes, richness 186
    page 7  60 LLLLRRRRL x6  31 regions in 6 shapes, richness 186
    page 8  60 LLLLRLLLR x6  25 regions in 5 shapes, richness 125

    """

  with_tool(() => expect_book(plan_text, listing))
}

test "a draw may close in one round, or have 24 turns" with scenarios {
  plan_text = """
    \u{feff}title Odd walks
    chapter Ours
    draw 90 LLLRLLLR Mia's #1
    draw 120 RRRRRRRRRRRRRRRRRRRRRRRL The longest list

    """

  listing = """
    page 3  90 LLLRLLLR x1  1 region in 1 shape, richness 1
    page 4  120 RRRRRRRRRRRRRRRRRRRRRRRL x3  85 regions in 14 shapes, richness 1190

    """

  with_tool(() => expect_book(plan_text, listing, "--min-width 1"))
}

test "each best passes over what the draws, and the bests above it, have taken" with scenarios {
  plan_text = [
    "# Spring term",
    "title Squares & <more>",
    "",
    "chapter Short",
    "best  2  90  5",
    "chapter Long",
    "best 6 90 7",
    "chapter Our own",
    "draw 90 RRLLR Zoë's windmill",
    "draw 90 LLRRRRL",
  ]
    .map(line => "{line}\r\n")
    .join("")

  listing = """
    page 3  90 LLLLR x4  9 regions in 3 shapes, richness 27
    page 4  90 LRRRR x4  9 regions in 2 shapes, richness 18
    page 5  90 LLLLRRR x4  13 regions in 4 shapes, richness 52
    page 6  90 LLRRLLL x4  13 regions in 4 shapes, richness 52
    page 7  90 LRLLLLL x4  13 regions in 4 shapes, richness 52
    page 8  90 LRRLLLL x4  13 regions in 4 shapes, richness 52
    page 9  90 LLLLLLR x4  9 regions in 3 shapes, richness 27
    page 10  90 LLLRLLR x4  9 regions in 3 shapes, richness 27
    page 11  90 RRLLR x4  13 regions in 3 shapes, richness 39
    page 12  90 LLRRRRL x4  16 regions in 3 shapes, richness 48

    """

  with_tool(() => expect_book(plan_text, listing))
}

test "a best that runs short adds what there is, and warns" with scenarios {
  plan_text = """
    title Thick crayons
    chapter All there are
    best 40 90 3
    draw 120 L

    """

  listing = """
    page 3  90 L x4  1 region in 1 shape, richness 1
    page 4  90 LLR x4  1 region in 1 shape, richness 1
    page 5  90 LRR x4  1 region in 1 shape, richness 1
    page 6  120 L x3  1 region in 1 shape, richness 1

    """

  warnings: List<Text> = ["rosettes: line 3: warning: found only 3 of 40 figures"]
  with_tool(
    () => expect_book(plan_text, listing, "--min-width 100 --out spring", "spring", warnings)
  )
}

test "the cover's figure is listed first" with scenarios {
  plan_text = """
    title Class 4's Rosettes
    cover 90 LLLLRRR
    chapter Warming up
    best 2 90 5

    """

  listing = """
    page 1  90 LLLLRRR x4  13 regions in 4 shapes, richness 52
    page 3  90 LLRRL x4  13 regions in 3 shapes, richness 39
    page 4  90 LLLLR x4  9 regions in 3 shapes, richness 27

    """

  with_tool(() => expect_book(plan_text, listing))
}

test "a cover may follow a comment, and start with a right turn" with scenarios {
  plan_text = [
    "title Spring",
    "",
    "# Mia won the vote",
    "cover  120  RLRR",
    "chapter Ours",
    "draw 90 RRLLR Zoë's windmill",
    "chapter Harder",
    "best 2 60 9",
  ]
    .map(line => "{line}\r\n")
    .join("")

  listing = """
    page 1  120 RLRR x3  7 regions in 2 shapes, richness 14
    page 3  90 RRLLR x4  13 regions in 3 shapes, richness 39
    page 4  60 LRLLLLL x6  31 regions in 6 shapes, richness 186
    page 5  60 LLLLRRRRL x6  31 regions in 6 shapes, richness 186

    """

  with_tool(() => expect_book(plan_text, listing, "--min-width 3"))
}

test "a best passes over the mirror image of the cover's figure" with scenarios {
  plan_text = "title Mirror\ncover 90 RRLLR\nchapter Found\nbest 2 90 5\n"
  listing = """
    page 1  90 RRLLR x4  13 regions in 3 shapes, richness 39
    page 3  90 LLLLR x4  9 regions in 3 shapes, richness 27
    page 4  90 LRRRR x4  9 regions in 2 shapes, richness 18

    """

  with_tool(() => expect_book(plan_text, listing))
}

// What `best 14 120 6` chooses, and then `best 15 90 7`.
const triangles_and_squares: List<Text> = [
  "120 LRRRRL x3  21 regions in 4 shapes, richness 84",
  "120 LRRLLL x3  18 regions in 3 shapes, richness 54",
  "120 LRLLLL x3  15 regions in 3 shapes, richness 45",
  "120 LRRLRR x3  10 regions in 4 shapes, richness 40",
  "120 LRLLRL x3  13 regions in 3 shapes, richness 39",
  "120 LRLRLL x3  13 regions in 3 shapes, richness 39",
  "120 LLRRL x3  12 regions in 3 shapes, richness 36",
  "120 LLLLRL x3  9 regions in 3 shapes, richness 27",
  "120 LRLRL x3  12 regions in 2 shapes, richness 24",
  "120 LLLRLR x3  7 regions in 3 shapes, richness 21",
  "120 LLLRRL x3  7 regions in 3 shapes, richness 21",
  "120 LLRRLL x3  7 regions in 3 shapes, richness 21",
  "120 LLRRRR x3  7 regions in 3 shapes, richness 21",
  "120 LRRRRR x3  7 regions in 3 shapes, richness 21",
  "90 LLLLRRR x4  13 regions in 4 shapes, richness 52",
  "90 LLRRLLL x4  13 regions in 4 shapes, richness 52",
  "90 LRLLLLL x4  13 regions in 4 shapes, richness 52",
  "90 LRRLLLL x4  13 regions in 4 shapes, richness 52",
  "90 LLLRRRL x4  16 regions in 3 shapes, richness 48",
  "90 LLRRL x4  13 regions in 3 shapes, richness 39",
  "90 LLLLR x4  9 regions in 3 shapes, richness 27",
  "90 LLLLLLR x4  9 regions in 3 shapes, richness 27",
  "90 LLLRLLR x4  9 regions in 3 shapes, richness 27",
  "90 LLRRLRL x4  9 regions in 3 shapes, richness 27",
  "90 LLRRRLL x4  9 regions in 3 shapes, richness 27",
  "90 LRLLRRL x4  9 regions in 3 shapes, richness 27",
  "90 LRRLRRR x4  9 regions in 3 shapes, richness 27",
  "90 LRRRRRR x4  9 regions in 3 shapes, richness 27",
  "90 LLLLLLL x4  12 regions in 2 shapes, richness 24",
]

fn listed_from(first_page: Int, figures: [Text]) -> Text {
  List.filled_by(figures.size, index => "page {first_page + index}  {figures[index]}\n").join("")
}

test "a 31st line of contents moves every figure on by a page" with scenarios {
  plan_text = """
    title Thirty-one lines
    chapter Triangles
    best 14 120 6
    chapter Squares
    best 15 90 7

    """

  with_tool(() => expect_book(plan_text, listed_from(4, triangles_and_squares)))
}

test "the cover takes no line in the contents" with scenarios {
  plan_text = """
    title Thirty lines
    cover 60 RRL
    chapter Triangles
    best 14 120 6
    chapter Squares
    best 14 90 7

    """

  listing = "page 1  60 RRL x6  1 region in 1 shape, richness 1\n"
    + listed_from(3, triangles_and_squares[..28])

  with_tool(() => expect_book(plan_text, listing))
}

test "pasted spaces are ordinary spaces" with scenarios {
  with_tool(() => {
    (first, second) = ("a".repeat(20), "b".repeat(19))
    plan_text = [
      "title\u{a0}Pasted",
      "\u{a0}",
      "\u{3000}# from the class list",
      "\u{2003}chapter\u{202f}Ours",
      "draw 90 LRR \u{a0}",
      "draw\u{a0}90\u{2009}L\u{3000}Mia",
      "draw 120 RLRR {first}\u{a0} \u{3000}{second}\u{a0}",
      "best 1 90 5\u{a0}\n",
    ].join("\n")

    listing = """
      page 3  90 LRR x4  1 region in 1 shape, richness 1
      page 4  90 L x4  1 region in 1 shape, richness 1
      page 5  120 RLRR x3  7 regions in 2 shapes, richness 14
      page 6  90 LLRRL x4  13 regions in 3 shapes, richness 39

      """

    expect_book(plan_text, listing)
    expect texts_of(saved_book()[1]).join("|")
      == "Contents|Ours|3|Rosette 1|3|Mia|4|{first} {second}|5|Rosette 4|6|Page 2"
  })
}

test "a chapter whose title is only pasted spaces is refused" with scenarios {
  with_tool(() => {
    expect follow("title Blank chapter\nchapter \u{a0}\u{3000}\ndraw 90 L\n") == CommandResult {
      exit_code: 2,
      stderr: "rosettes: line 2: a title or a name must have 1 to 40 characters\n",
    }
  })
}

test "a plan's first fault is reported, nothing is listed, and the earlier book stays"
    with scenarios {
  cases: List<(Str, Int, Str)> = [
    (
      "title Twins\nchapter Ours\ndraw 120 LLRRL Ana\n\ndraw 120 RLLLR Ben\n",
      1,
      "line 5: this is the same figure as line 3",
    ),
    (
      "title Lost turtle\nchapter Ours\nbest 1 60 40\ndraw 90 LR Sam\n",
      1,
      "line 4: this walk never closes",
    ),
    (
      "title Nothing left\nchapter First\nbest 1 90 1\nchapter Ours\ndraw 90 R A square\n",
      1,
      "line 3: every figure of this search is already in the book, or too thin to color",
    ),
    (
      "title Gaps\nchapter First\ndraw 90 LR\n# to do\nchapter Empty\nchapter Last\nbest 1 90 5\n",
      2,
      "line 5: this chapter has no figure",
    ),
    ("title Nothing yet\n", 2, "the plan has no chapter"),
    (
      "title Short\nchapter A\nbest 9 90 1\nbest 1 90 1\n",
      1,
      "line 4: every figure of this search is already in the book, or too thin to color",
    ),
    (
      "title Lost turtle\ncover 90 LR\nchapter Ours\nbest 1 60 40\ndraw 120 LR Sam\n",
      1,
      "line 2: this walk never closes",
    ),
    (
      "title Two covers\ncover 90 LR\n\ncover 120 RLRR\nchapter Ours\nbest 1 90 5\n",
      2,
      "line 4: the plan already has a cover",
    ),
    (
      "title Too late\nchapter Ours\ncover 120 RLRR\nbest 1 90 5\n",
      2,
      "line 3: the cover must come before the first chapter",
    ),
    (
      "title Named\ncover 120 RLRR Mia's kite\nchapter Ours\nbest 1 90 5\n",
      2,
      "line 2: expected cover ANGLE TURNS",
    ),
    ("title Only a cover\ncover 120 RLRR\n", 2, "the plan has no chapter"),
    (
      "title Twins\ncover 120 LLRRL\nchapter Ours\ndraw 120 RLLLR Ben\n",
      1,
      "line 4: this is the same figure as line 2",
    ),
  ]

  with_tool(() => {
    write_file("book/book.html", "earlier")
    for (plan_text, exit_code, message) in cases {
      ran = follow(plan_text)
      expect ran.exit_code == exit_code and ran.stdout == ""
      expect messages_of(ran) == ["rosettes: {message}"]
      expect read_file("book/book.html") == "earlier"
    }
  })
}
