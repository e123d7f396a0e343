import ../park/park
import ./space { Hyperball, Hyperbox }

fn form_of(name: Str, ana: Int, degrees: Int) -> Form? {
  shown = park.exhibits.first_where(other => other.name == name) else panic("no such exhibit")
  walker = shown.plot.doorstep().turned(900).walked([], ana, 0).turned(degrees * 10 - 900)
  of(shown.solids(), walker.slice)
}

test "a court is one piece at home and at a slight slant, and two after a quarter turn" {
  expect form_of("The Thin Court", 0, 0)
    == Form { parts: [0, 1, 2, 3], pieces: 1, width: 6, height: 2 }
  expect form_of("The Thin Court", 0, 7) == form_of("The Thin Court", 0, 0)
  expect form_of("The Thin Court", 0, 90) == Form { parts: [0, 1], pieces: 2, width: 3, height: 2 }
}

test "the tesseract splits into eight cubes, and then vanishes" {
  expect form_of("The Tesseract", 0, 0)?.pieces == 1
  expect form_of("The Tesseract", 150, 0)?.pieces == 8
  expect form_of("The Tesseract", 400, 0) is none
}

test "beads are separate pieces, and the stair is one piece at every angle" {
  expect form_of("Two Rings", 0, 0) is some(Form { pieces: 14, width: 5, height: 5, .. })
  expect form_of("The Stair", 0, each(0..180))?.pieces == 1
}

test "the two rings are different forms, though they have the same size and number of beads" {
  expect form_of("Two Rings", 0, 0) != form_of("Two Rings", 0, 90)
}

fn slab(east: Span, up: Span = Span(0, 100)) -> Solid {
  :box(Hyperbox { east, north: Span(0, 900), up, ana: Span(-9, 9) })
}

test "width and height are each taken to the nearest meter" {
  expect of([slab(Span(10, 159), up: Span(40, 290))], Slice {})
    is some(Form { width: 1, height: 3, .. })
  expect of([slab(Span(10, 160), up: Span(40, 289))], Slice {})
    is some(Form { width: 2, height: 2, .. })
}

test "in a row of boxes and balls, each run of neighbors is one piece" (places: List<(u8, Bool)>) {
  cells = places.map(((place, _)) => Int(place) % 12)
  solids = places.map(((place, is_ball)) => {
    east = Int(place) % 12 * 100
    if is_ball {
      Solid.ball(Hyperball { east, north: 50, up: 50, ana: 0, radius: 50 })
    } else {
      slab(Span.around(east, 50))
    }
  })

  runs =
    List.filled_by(12, cell => cells.has(cell) and not cells.has(cell - 1)).count(starts => starts)
  expect (of(solids, Slice {})?.pieces else 0) == runs
}
