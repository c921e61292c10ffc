import ./samples { recipe_of }

test "a plan has its title, and its entries in order" {
  first = Chapter { line: 2, title: "Warming up" }
  second = Chapter { line: 5, title: "Warming up" }
  kite = Draw { recipe: recipe_of(:third, "RLRR"), name: "Mia's #1 kite" }
  square = Draw { recipe: recipe_of(:quarter, "L"), name: none }
  expect parse("""
    title Class 4's Rosettes
    chapter Warming up
    best 2 60 5
    draw 120 RLRR Mia's #1 kite
    chapter Warming up
    draw 90 L
    """)
    == Plan {
      title: "Class 4's Rosettes",
      entries: [
        Entry {
          line: 3,
          chapter: first,
          wish: :best(Search { count: 2, angle: :sixth, max_length: 5 }),
        },
        Entry { line: 4, chapter: first, wish: :draw(kite) },
        Entry { line: 6, chapter: second, wish: :draw(square) },
      ],
    }
}

test "a cover has its line and its recipe, and isn't an entry" {
  expect parse("title T\n\n cover  120 RLRR\r\nchapter A\ndraw 90 L") == Plan {
    ..parse("title T\n\n\nchapter A\ndraw 90 L"),
    cover: Cover { line: 3, recipe: recipe_of(:third, "RLRR") },
  }
}

test "blank lines, comments, extra spaces and Windows' habits change only the line numbers" {
  expect parse("\u{feff}# A\r\n title  a \t b \r\n \r\nchapter C\r\n  #\r\nbest  1  90  2 \r\n")
    == parse("\ntitle a b\n\nchapter C\n\nbest 1 90 2")
}

fn mistake_in(file: [u8]) -> (Int?, Mistake)? {
  _ = parse(file) catch e { return (e.line, e.mistake) }
  none
}

fn characters_in(categories: [unicode.Category]) -> List<Char> {
  var characters = List<Char>()
  for code in 0..=0x10ffff {
    if Char.of(u32(code)) is some(character) and categories.has(unicode.category(character)) {
      characters.push(character)
    }
  }

  characters
}

// Each _ is a place for a space.
const gapped_plans: List<Text> = [
  "_title_A_b_\n_\n_#_note\n_cover_90_L_\n_chapter_C_d_\n_draw_60_L_\ndraw_120_L_E_f_\nbest_1_90_2_",
  "title_{"a".repeat(20)}__{"b".repeat(19)}_\r\nchapter_A\ndraw_90_L",
  "title_T\nchapter__\ndraw_90_L",
  "title_T\nchapter_A\n_chapter_B\ndraw_90_L",
]

test "every space separator reads as an ordinary space, wherever it stands" {
  spaces = characters_in([:space_separator])
  expect spaces.size == 17
  expect gapped_plans.filter_map(gapped => mistake_in(gapped.replace("_", " ")))
    == [(2, :text_length), (2, :empty_chapter)]

  for gapped in gapped_plans {
    plain = gapped.replace("_", " ")
    for gap in spaces.flat_map(space => ["{space}", " {space}\t{space}"]) {
      pasted = gapped.replace("_", gap)
      expect mistake_in(pasted) == mistake_in(plain)
      if mistake_in(plain) is none { expect parse(pasted) == parse(plain) }
    }
  }
}

test "no other unseen character is a space, but for ASCII's" {
  for unseen in characters_in([:control, :format, :line_separator, :paragraph_separator]) {
    if unseen is '\t' | '\n' | '\r' | '\u{c}' { continue }
    expect parse("title {unseen}a{unseen}\nchapter A\ndraw 90 L").title == "{unseen}a{unseen}"
    expect mistake_in("title T\n{unseen}") == (2, :unknown_word)
  }
}

test "a pasted space counts in a line that isn't UTF-8" {
  expect mistake_in(concat(["title T\n\u{a0}# Zo", [0xeb], "\nchapter A\ndraw 90 L"])) is none
  expect mistake_in(concat(["title T\nchapter A\nchapter\u{a0}Zo", [0xeb]])) == (2, :empty_chapter)
}

test "a mistake in the plan's outline names its line" {
  expect mistake_in("# Spring\nchapter A\ndraw 90 L") == (2, :no_title)
  expect mistake_in("title T\nchapter A\ndraw 90 L\ntitle T") == (4, :second_title)
  expect mistake_in("title T\n{each("draw 90 L", "best 1 90 1")}\nchapter A")
    == (2, :outside_chapter)
  expect mistake_in("title T\nchapter A\n# to do\nchapter B\ndraw 90 L") == (2, :empty_chapter)
  expect mistake_in("title T\nchapter A\ndraw 90 L\nchapter A\n\n") == (4, :empty_chapter)
  expect mistake_in(each("", "# to do\n", "title T\n")) == (none, :no_chapter)
}

test "a cover comes at most once, between the title and the first chapter" {
  expect mistake_in("cover 60 L\ntitle T\nchapter A\ndraw 90 L") == (1, :no_title)
  expect mistake_in("title T\ncover 60 L\ncover 120 L\nchapter A\ndraw 90 L") == (3, :second_cover)
  expect mistake_in("title T\nchapter A\ndraw 90 L\ncover 60 L") == (4, :late_cover)
  expect mistake_in("title T\ncover 60 L\ndraw 90 L") == (3, :outside_chapter)
  expect mistake_in("title T\ncover 60 L\nchapter A") == (3, :empty_chapter)
  expect mistake_in("title T\ncover 60 L") == (none, :no_chapter)
}

test "a cover is written as a draw is, but with no name" {
  cases: List<(Str, Mistake)> = [
    ("cover", :cover_form),
    ("cover 90", :cover_form),
    ("cover 90 L Square", :cover_form),
    ("cover 45 L", :angle),
    ("cover 90 lr", :turns),
    ("cover 90 LLLLLLLLLLLLLLLLLLLLLLLLL", :turns),
  ]

  for (line, mistake) in cases {
    expect mistake_in("title T\n{line}\nchapter A\ndraw 60 L") == (2, mistake)
  }

  expect mistake_in("title T\ncover 90 {"L".repeat(24)}\nchapter A\ndraw 60 L") is none
}

test "a wrong line is reported, and not the chapter that it leaves empty" {
  cases: List<(Str, Mistake)> = [
    ("Draw 90 L", :unknown_word),
    ("chapters B", :unknown_word),
    ("cover 90 L", :late_cover),
    ("draw 90", :draw_form),
    ("draw 45 L", :angle),
    ("draw 90 lr", :turns),
    ("draw 90 LXR", :turns),
    ("draw 90 LLLLLLLLLLLLLLLLLLLLLLLLL", :turns),
    ("best 1 90", :best_form),
    ("best 1 90 5 # easy", :best_form),
    ("best 90 1 5", :angle),
    ("best 0 90 5", :number),
    ("best 1 90 0", :number),
    ("best -1 90 5", :number),
    ("best 1.5 90 5", :number),
    ("best 9223372036854775808 90 5", :number),
  ]

  for (line, mistake) in cases {
    expect mistake_in("title T\nchapter A\n{line}\nchapter B\nnonsense") == (3, mistake)
  }
}

test "an empty chapter is reported before a mistake in the next chapter's line" {
  expect mistake_in("title T\nchapter A\nchapter\n") == (2, :empty_chapter)
  expect mistake_in(concat(["title T\nchapter A\nchapter Zo", [0xeb]])) == (2, :empty_chapter)
}

test "only a comment may be in another encoding" {
  expect mistake_in(concat(["title T\n# Zo", [0xeb], "\nchapter Zo", [0xeb]])) == (3, :not_utf8)
}

test "a text has 1 to 40 characters, as a person counts them" {
  longest = each("W", "ë", "e\u{308}", "🇳🇿").repeat(40)
  turns = "L".repeat(24)
  expect mistake_in("title {longest}\nchapter {longest}\ndraw 90 {turns} {longest}") is none
  expect mistake_in("title {longest}!") == (1, :text_length)
  expect mistake_in("title T\nchapter {longest}!") == (2, :text_length)
  expect mistake_in("title T\nchapter A\ndraw 90 L {longest}!") == (3, :text_length)
  expect mistake_in("title \n") == (1, :text_length)
  expect mistake_in("title T\nchapter \n") == (2, :text_length)
}

test "no file makes it panic" (rest: List<u8>) {
  start =
    each("", "title ", "title T\ncover ", "title T\nchapter A\n", "title T\nchapter A\ndraw 90 ")
  if mistake_in(concat([start, rest])) is some((some(line), _)) {
    expect 1 <= line <= 3 + rest.count(byte => byte == '\n')
  }
}
