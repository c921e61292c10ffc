// Reads a teacher's plan for a whole book.
import unicode
import ./search { Search }
import ./walk { Angle, Recipe, Turn }

const max_characters = 40
const max_turns = 24

// The rest of Unicode's space separators, which pasted text may have.
const other_spaces = "\u{a0}\u{1680}\u{2000}\u{2001}\u{2002}\u{2003}\u{2004}\u{2005}"
  + "\u{2006}\u{2007}\u{2008}\u{2009}\u{200a}\u{202f}\u{205f}\u{3000}"

// Every chapter has an entry, so the entries tell what the chapters are.
pub data Plan { title: Text, cover: Cover? = none, entries: List<Entry> }

pub data Cover { line: Int, recipe: Recipe }

// A `draw` or a `best`. Lines are counted from 1.
pub data Entry { line: Int, chapter: Chapter, wish: Wish }

// Its line tells it from another chapter with the same title.
pub data Chapter { line: Int, title: Text }

pub type Wish = draw(Draw) | best(Search)
pub data Draw { recipe: Recipe, name: Text? }

pub table Mistake | reason: LogLine {
  not_utf8        | "this isn't UTF-8 text"
  unknown_word    | "a line must start with title, cover, chapter, draw or best"
  no_title        | "the plan must start with its title"
  second_title    | "the plan already has a title"
  second_cover    | "the plan already has a cover"
  late_cover      | "the cover must come before the first chapter"
  no_chapter      | "the plan has no chapter"
  empty_chapter   | "this chapter has no figure"
  outside_chapter | "a figure must be in a chapter"
  text_length     | "a title or a name must have 1 to 40 characters"
  cover_form      | "expected cover ANGLE TURNS"
  draw_form       | "expected draw ANGLE TURNS [NAME]"
  best_form       | "expected best COUNT ANGLE MAX_LENGTH"
  angle           | "ANGLE must be 60, 90 or 120"
  turns           | "TURNS must be 1 to 24 capital Ls and Rs"
  number          | "COUNT and MAX_LENGTH must be whole numbers, at least 1 and under 2^63"
}

pub data Malformed { line: Int?, mistake: Mistake }

pub Malformed is Shown {
  fn text(self) -> LogLine {
    line = @line else return @mistake.reason
    "line {line}: {@mistake.reason}"
  }
}

// Fails with the mistake that's nearest the top.
pub fn parse(file: [u8]) -> Plan {
  var reader = Reader {}, line = 0
  plain = with_plain_spaces(file.strip_prefix("\u{feff}") else file)
  for bytes in plain.split('\n') {
    line += 1
    if bytes.trim().is_empty() or bytes.trim().starts_with("#") { continue }
    reader.add(line, bytes) catch Mistake(mistake) { fail Malformed { line, mistake } }
  }

  reader.end_chapter()
  if reader.title is some(title) and reader.chapter is not none {
    return Plan { title, cover: reader.cover, entries: reader.entries }
  }

  fail Malformed { line: none, mistake: :no_chapter }
}

// This works on bytes, since a comment needn't be UTF-8.
fn with_plain_spaces(file: [u8]) -> List<u8> {
  var plain = copy file
  for space in other_spaces.chars { plain = plain.replace("{space}", " ") }
  plain
}

// The plan so far.
data Reader {
  title: Text? = none,
  cover: Cover? = none,
  chapter: Chapter? = none,
  entries: List<Entry> = [],
}

fn Reader.add(edit self, line: Int, bytes: [u8]) {
  // An empty chapter is further up than any mistake in the line that ends it.
  if bytes.words().first() == "chapter".bytes { @end_chapter() }

  words = (bytes.utf8() else fail Mistake.not_utf8).words().list()
  (keyword, rest) = (words[0], words[1..])
  if @title is none and keyword != "title" { fail Mistake.no_title }

  match keyword {
    "title" if @title is not none => fail Mistake.second_title
    "title" => @title = text_of(rest)
    "cover" if @cover is not none => fail Mistake.second_cover
    "cover" if @chapter is not none => fail Mistake.late_cover
    "cover" => @cover = cover_of(line, rest)
    "chapter" => @chapter = Chapter { line, title: text_of(rest) }
    "draw" | "best" => {
      chapter = @chapter else fail Mistake.outside_chapter
      wish: Wish = if keyword == "draw" { :draw(draw_of(rest)) } else { :best(search_of(rest)) }
      @entries.push(Entry { line, chapter, wish })
    }
    else => fail Mistake.unknown_word
  }
}

fn Reader.end_chapter(self) {
  if @chapter is some(chapter) and @entries.last()?.chapter != chapter {
    fail Malformed { line: chapter.line, mistake: :empty_chapter }
  }
}

fn cover_of(line: Int, words: [Str]) -> Cover {
  [degrees, letters] = words else fail Mistake.cover_form
  Cover { line, recipe: Recipe { angle: angle_of(degrees), turns: turns_of(letters) } }
}

fn draw_of(words: [Str]) -> Draw {
  [degrees, letters, ..] = words else fail Mistake.draw_form
  recipe = Recipe { angle: angle_of(degrees), turns: turns_of(letters) }
  Draw { recipe, name: if words.size > 2 { text_of(words[2..]) } else { none } }
}

fn search_of(words: [Str]) -> Search {
  [count, degrees, max_length] = words else fail Mistake.best_form
  Search {
    count: positive_of(count),
    angle: angle_of(degrees),
    max_length: positive_of(max_length),
  }
}

fn text_of(words: [Str]) -> Text {
  text = words.join(" ")
  if not 1 <= unicode.grapheme_count(text) <= max_characters { fail Mistake.text_length }
  text
}

fn angle_of(word: Str) -> Angle {
  degrees = word.parse_digits(10) else fail Mistake.angle
  Angle.of_degrees(degrees) else fail Mistake.angle
}

fn turns_of(word: Str) -> List<Turn> {
  if word.size > max_turns or not word.bytes.all(letter => letter is 'L' | 'R') {
    fail Mistake.turns
  }

  word.bytes.map(letter => if letter == 'L' { Turn.left } else { Turn.right })
}

fn positive_of(word: Str) -> Int {
  if word.parse_digits(10) is some(number) and number >= 1 { number } else { fail Mistake.number }
}
