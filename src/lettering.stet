// Sets a teacher's text in SVG so that it keeps to its place.
//
// Which fonts a browser has isn't known here. So a text's width is estimated, and `textLength`
// makes the browser draw it exactly that wide. A poor estimate distorts the letters, but can't
// overflow.
import markup
import unicode
import ./scale { microns_per_mm }

// A place for one line of text, in mm. `y` is its baseline, and `size` is the largest type to use.
pub data Field {
  x: Int,
  y: Int,
  width: Size,
  size: Size,
  is_bold: Bool = false,
  is_centered: Bool = false,
}

pub fn Field.filled(self, text: Str) -> Html {
  Fitting { size_microns, width_microns } = @fit(percent_wide(text, @is_bold))
  margin_microns = if @is_centered { (@width * microns_per_mm - width_microns) / 2 } else { 0 }
  x = mm(@x * microns_per_mm + margin_microns)
  weight = if @is_bold { "bold" } else { "normal" }
  """
    <text x="{x}" y="{@y}" font-size="{mm(size_microns)}" font-weight="{weight}" textLength="{mm(width_microns)}" lengthAdjust="spacingAndGlyphs">{text}</text>
    """
}

data Fitting { size_microns: Int, width_microns: Int }

fn Field.fit(self, percent: Int) -> Fitting {
  claim if percent >= 0 { 0 <= result.width_microns <= @width * 1000 }

  size_microns = min(@size * microns_per_mm, @width * microns_per_mm * 100 / max(percent, 1))
  Fitting { size_microns, width_microns: size_microns * percent / 100 }
}

fn mm(microns: Int) -> Text { (F64(microns) / F64(microns_per_mm)).to_fixed(3) }

// About how wide the text is in Helvetica or Arial, as a percentage of the type's size.
fn percent_wide(text: Str, is_bold: Bool) -> Int {
  var percent = 0
  for character in unicode.graphemes(text) {
    unaccented = unicode.nfd(character).char_list()[0]
    percent += match unicode.display_width(character) {
      0 => 0
      1 => bold_percent(unaccented)
      else => 120  // an emoji, or a Chinese character
    }
  }

  if is_bold { percent } else { percent * 92 / 100 }
}

fn bold_percent(letter: Char) -> Int {
  match letter {
    ' ' | '\'' | '’' | ',' | '.' | '/' | 'I' | 'i' | 'j' | 'l' => 28
    '!' | '(' | ')' | '-' | ':' | ';' | '[' | ']' | '*' | 'f' | 'r' | 't' => 35
    'b' | 'd' | 'g' | 'h' | 'n' | 'o' | 'p' | 'q' | 'u' | 'F' | 'J' | 'L' | 'T' | 'Z' => 61
    '&' | 'G' | 'O' | 'Q' | 'w' => 77
    '%' | '@' | 'M' | 'W' | 'm' | '—' | '…' => 92
    else => if unicode.is_upper(letter) { 70 } else { 56 }
  }
}
