// The different cross sections that she has seen of each exhibit.
import json { Json }
import ./angle { Angle }
import ./form { Form }
import ./slice { Slice }
import ./visitor { Visitor }

// A sketch is drawn again from where she stood. These come back from the browser's storage, so the
// numbers are kept to sizes that can't overflow, which are still far beyond the hedge.
pub data Sketch {
  exhibit: Text,
  form: Form,
  fine_east: Fine,
  fine_ana: Fine,
  north: i16,
  turn: Angle,
}

pub Sketch is Json

pub type Fine = Int where -30_000_000 <= it <= 30_000_000

pub fn Sketch.new(exhibit: Str, seen: Form, from: Visitor) -> Sketch {
  claim result.place() == from and result.exhibit == exhibit and result.form == seen

  (fine_east, fine_ana) = (from.slice.fine_east, from.slice.fine_ana)
  Sketch { exhibit, form: seen, fine_east, fine_ana, north: i16(from.north), turn: from.slice.turn }
}

pub fn Sketch.place(self) -> Visitor {
  Visitor {
    slice: Slice { fine_east: @fine_east, fine_ana: @fine_ana, turn: @turn },
    north: @north,
  }
}

fn Sketch.is_like(self, other: Sketch) -> Bool { @exhibit == other.exhibit and @form == other.form }

pub type Sketchbook { pub readonly sketches: List<Sketch> }
  // allow(slow-guard): 60,000 slices through each exhibit find about 2,000 forms in all.
  claim every later in 0..@sketches.size {
    every earlier in 0..later { not @sketches[earlier].is_like(@sketches[later]) }
  }

pub Sketchbook is Json

pub fn Sketchbook.new() -> Sketchbook { Sketchbook { sketches: [] } }

pub fn read_saved(text: Str) -> Sketchbook? {
  json.decode_saved<Sketchbook>(text) catch _ { return salvage(text) }
}

// Reads one sketch at a time, so that a damaged one costs no others. If none can be read, neither
// can the book, and then the page's storage keeps a copy of the text.
fn salvage(text: Str) -> Sketchbook? {
  saved = json.parse(text) catch _ { return none }
  items = (try saved.at("sketches").as_list()).list()
  var book = Sketchbook()
  for item in items {
    book.add(item.decode<Sketch>() catch _ { continue })
  }

  if book.sketches.is_empty() and not items.is_empty() { none } else { book }
}

pub fn Sketchbook.has_one_like(self, sketch: Sketch) -> Bool {
  @sketches.any(kept => kept.is_like(sketch))
}

pub fn Sketchbook.add(edit self, take sketch: Sketch) {
  spec is_known = any kept in old @sketches {
    kept.exhibit == old sketch.exhibit and kept.form == old sketch.form
  }

  claim if is_known { @sketches == old @sketches } else { @sketches == old @sketches + [sketch] }

  if not @has_one_like(sketch) { @sketches.push(sketch) }
}

// An exhibit's sketches, in the order that she saw them.
pub fn Sketchbook.page(self, exhibit: Str) -> List<Sketch> {
  claim every sketch in @sketches { result.has(sketch) == (sketch.exhibit == exhibit) }

  @sketches.filter(sketch => sketch.exhibit == exhibit)
}

test "a form is kept once for each exhibit, from where it was first seen" {
  cube = Form { parts: [0], pieces: 1, width: 1, height: 1 }
  (first, wider) =
    (Sketch("A", cube, Visitor {}), Sketch("A", Form { ..cube, width: 2 }, Visitor {}))
  var book = Sketchbook()
  for sketch in [
    first,
    Sketch("B", cube, Visitor {}),
    Sketch("A", cube, Visitor { north: 9 }),
    wider,
  ] {
    book.add(sketch)
  }

  expect book.page("A") == [first, wider] and book.page("B").size == 1
}

test "every sound sketch is read back, whatever is saved beside it" (
  first: Sketch,
  others: List<(Sketch, u8)>,
) {
  var sound = Sketchbook(), items: List<Text> = []
  for (sketch, damage) in [(first, u8(0))] + others {
    text = json.encode(sketch)
    spoiled = [
      text,
      "null",
      "[]",
      text.replace(`"turn":`, `"turn":9999`),
      text.replace(`"form":`, `"from":`),
    ]
    items.append([spoiled[damage % 5], text])
    sound.add(sketch)
  }

  expect read_saved(json.encode(sound)) == sound
  expect read_saved(`{"sketches":[` + items.join(",") + "]}") == sound
}

expect read_saved(each("", "7", `{"sketches":7}`, `{"sketches":[7]}`, `{"sketches":[`)) is none
