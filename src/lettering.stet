// Capital letters in the rounded style of a safety card, drawn as strokes.
import ./canvas { Canvas, Color, Placement, Xy }

// Each point is two digits: x, and then y from 0 at the top to 8 on the baseline. A point after a ~
// pulls a curve between its neighbors, and a comma lifts the pen.
table strokes_of(letter: Char) -> Str {
  'A'  => "08 30 68,16 56"
  'B'  => "08 00 30 ~50 52 ~54 34 04,34 ~54 56 ~58 38 08"
  'C'  => "51 ~40 30 ~00 03 05 ~08 38 ~48 57"
  'D'  => "00 08 28 ~58 55 53 ~50 20 00"
  'E'  => "40 00 08 48,04 34"
  'F'  => "40 00 08,04 34"
  'G'  => "51 ~40 30 ~00 03 05 ~08 38 ~58 56 54 34"
  'H'  => "00 08,50 58,04 54"
  'I'  => "00 08"
  'J'  => "40 46 ~48 28 ~08 06"
  'K'  => "00 08,50 05,23 58"
  'L'  => "00 08 48"
  'M'  => "08 00 36 60 68"
  'N'  => "08 00 58 50"
  'O'  => "30 ~00 03 05 ~08 38 ~68 65 63 ~60 30"
  'P'  => "08 00 30 ~50 52 ~55 35 05"
  'Q'  => "30 ~00 03 05 ~08 38 ~68 65 63 ~60 30,46 69"
  'R'  => "08 00 30 ~50 52 ~54 34 04,34 58"
  'S'  => "51 ~40 30 20 ~00 02 ~04 24 34 ~54 56 ~58 38 28 ~18 07"
  'T'  => "00 60,30 38"
  'U'  => "00 05 ~08 28 38 ~58 55 50"
  'V'  => "00 38 60"
  'W'  => "00 28 41 68 80"
  'X'  => "00 58,50 08"
  'Y'  => "00 34 60,34 38"
  'Z'  => "00 50 08 58"
  '0'  => "20 ~00 03 05 ~08 28 ~48 45 43 ~40 20"
  '1'  => "02 20 28"
  '2'  => "02 ~00 20 ~40 42 ~43 34 08 48"
  '3'  => "01 ~10 20 ~40 42 ~44 24 ~44 46 ~48 28 ~18 07"
  '4'  => "38 30 06 46"
  '5'  => "40 00 03 23 ~43 45 46 ~48 28 ~18 07"
  '6'  => "30 ~00 05 06 ~08 28 ~48 46 45 ~43 23 ~03 05"
  '7'  => "00 40 18"
  '8'  => "24 ~04 02 ~00 20 ~40 42 ~44 24 ~04 06 ~08 28 ~48 46 ~44 24"
  '9'  => "18 ~48 43 42 ~40 20 ~00 02 03 ~05 25 ~45 43"
  '.'  => "08 08"
  ','  => "17 09"
  ':'  => "03 03,08 08"
  else => panic("the card has no such letter")
}

data Glyph { strokes: List<List<Xy>>, width: F64 }

const gap = 2.5

fn grid_point(digits: Str) -> Xy { (F64(digits[0] - '0'), F64(digits[1] - '0')) }

fn trace_stroke(stroke: Str) -> List<Xy> {
  var points = List<Xy>(), control: Xy? = none
  for word in stroke.words() {
    if word.strip_prefix("~") is some(digits) {
      control = grid_point(digits)
    } else if control.take() is some(pull) {
      points.extend(canvas.curve(points[points.size - 1], pull, grid_point(word), 5)[1..])
    } else {
      points.push(grid_point(word))
    }
  }

  points
}

fn glyphs(text: Str) -> List<Glyph> {
  text.upper_ascii().char_list().map(letter => {
    if letter == ' ' { return Glyph { strokes: [], width: 2 } }
    strokes = strokes_of(letter).split(',').map(stroke => trace_stroke(stroke))
    var width = 0.0
    for stroke in strokes {
      for (x, _) in stroke { width = max(width, x) }
    }

    Glyph { strokes, width }
  })
}

pub table Align | shift: F64 {
  left          | 0
  center        | 0.5
  right         | 1
}

// `size` is the height of a capital.
pub fn width_of(text: Str, size: F64) -> F64 {
  (glyphs(text).sum(glyph => glyph.width + gap) - gap) * size / 8
}

// Writes one line, whose baseline passes through `at`.
pub fn write(edit pen: Canvas, text: Str, at: Xy, size: F64, color: Color, align: Align = :left) {
  var x = at.0 - align.shift * width_of(text, size)
  for glyph in glyphs(text) {
    pen.place(Placement { at: (x, at.1 - size), scale: size / 8 }, (edit letter) => {
      for stroke in glyph.strokes { letter.line(stroke, 1.4, color) }
    })

    x += (glyph.width + gap) * size / 8
  }
}

// Breaks text between words, into lines that are no wider than `width` unless a word is.
pub fn wrap(text: Str, size: F64, width: F64) -> List<Text> {
  var lines = List<Text>()
  for word in text.words() {
    if edit lines.last() is some(line) and width_of("{line} {word}", size) <= width {
      line.add(" {word}")
    } else {
      lines.push(word)
    }
  }

  lines
}

expect wrap("in threes, in threes", 8, width_of("in threes,", 8)) == ["in threes,", "in threes"]

test "a letter stands on its baseline" {
  var pen = Canvas.new(40, 40, 1)
  write(edit pen, "l", (10, 30), 24, canvas.rgb(0))
  expect pen.color_at((10, 8)).rgb == 0 and pen.color_at((20, 30)).rgb == 0
  expect pen.color_at((20, 8)).rgb == 0xffffff
}

expect glyphs("The quick brown fox jumps over a lazy dog: 0123456789, .").size == 56
