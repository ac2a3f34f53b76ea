// Reads a spoon's tag off the canvas. The digits' exact shapes depend on the machine's fonts, so
// each mark is taken for the character whose rough picture it's most like.
import test_tabs { BrowserTab, TestColor }
import ./page { picture }

const characters = "0123456789/"

const pictures = [
  ".###. .##.. .###. ####. ...#. ####. ..##. ##### .###. .###. ....#",
  "##.## ###.. #..## ...## ..##. #.... ##... #...# ##.## ##.## ...#.",
  "##.## .##.. ...## ...## .#.#. ####. ####. ...#. ##.## ##.## ...#.",
  "##.## .##.. ...#. .###. #..#. ...## ##.## ...#. .###. ##.## ..#..",
  "##.## .##.. ..#.. ...## ##### ...## ##.## ..#.. ##.## .#### .#...",
  "##.## .##.. .#... ...## ...#. #..## ##.## ..#.. ##.## ...## .#...",
  ".###. ##### ##### ####. ...#. ####. .###. .#... .###. .##.. #....",
]

const picture_width = 5

// The text on the tag that has this color, without its spaces. The window is 800 by 580, with two
// of the canvas's pixels across each of its own.
pub fn read_tag(tab: BrowserTab, color: TestColor) -> Text? {
  (left, top, right) = try find_tag(tab, color)
  var marks = List<List<List<Bool>>>(), is_in_mark = false
  for x in 2 * (left + 1)..=2 * (right - 1) {
    column = List.filled_by(
      38,
      y => tab.color_at(picture, F64(x) / 2.0, F64(top + 6) + F64(y) / 2.0).r < 130,
    )
    if column.has(true) {
      if not is_in_mark { marks.push([]) }
      marks[marks.size - 1].push(column)
    }

    is_in_mark = column.has(true)
  }

  marks.map(mark => character_for(mark)).join("")
}

// The left, top and right of the tag that has this color, looking along its top, where there's no
// ink.
fn find_tag(tab: BrowserTab, color: TestColor) -> (Int, Int, Int)? {
  for y in 390..480 by 5 {
    x = List.filled_by(20, i => i * 40).first_where(it => is_painted(tab, it, y, color))
      else continue
    var top = y
    while is_painted(tab, x, top - 1, color) { top -= 1 }
    var left = x, right = x
    while is_painted(tab, left - 1, top + 4, color) { left -= 1 }
    while is_painted(tab, right + 1, top + 4, color) { right += 1 }
    return (left, top, right)
  }

  none
}

fn is_painted(tab: BrowserTab, x: Int, y: Int, color: TestColor) -> Bool {
  tab.color_at(picture, F64(x), F64(y)) == color
}

// A mark is the columns of one character, which say where there's ink.
fn character_for(mark: [List<Bool>]) -> Text {
  best = List.filled_by(characters.size, i => Int(i)).min_by(i => mismatches(mark, i))
    else panic("there are characters")
  characters[best..best + 1]
}

// How many of a mark's pixels differ from a character's picture, once that's stretched over it.
fn mismatches(mark: [List<Bool>], character: Int) -> Int {
  top = mark.filter_map(column => column.find(true)).min() else panic("a mark has ink")
  bottom = mark.filter_map(column => column.find_last_where(it => it)).max() else top
  var count = 0
  for x, column in mark {
    for y in top..=bottom {
      row = pictures[(2 * (y - top) + 1) * pictures.size / (2 * (bottom - top + 1))]
      across = (2 * x + 1) * picture_width / (2 * mark.size)
      if column[y] != (row[character * (picture_width + 1) + across] == '#') { count += 1 }
    }
  }

  count
}
