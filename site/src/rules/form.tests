import ../park/park

fn form_of(name: Str, ana: Int, degrees: Int) -> Form? {
  shown = park.exhibits.first_where(other => other.name == name) else panic("no such exhibit")
  walker = shown.plot.doorstep().turned(900).walked([], ana, 0).turned(degrees * 10 - 900)
  of(shown.solids(), walker.slice)
}

test "a court is one piece at home and at a slight slant, and two after a quarter turn" {
  expect form_of("The Thin Court", 0, 0)
    == Form { parts: [0, 1, 2, 3], pieces: 1, width: 6, height: 2 }
  expect form_of("The Thin Court", 0, 7) == form_of("The Thin Court", 0, 0)
  expect form_of("The Thin Court", 0, 90) == Form { parts: [0, 1], pieces: 2, width: 3, height: 2 }
}

test "the tesseract splits into eight cubes, and then vanishes" {
  expect form_of("The Tesseract", 0, 0)?.pieces == 1
  expect form_of("The Tesseract", 150, 0)?.pieces == 8
  expect form_of("The Tesseract", 400, 0) is none
}

test "beads are separate pieces, and the stair is one piece at every angle" {
  expect form_of("Two Rings", 0, 0) is some(Form { pieces: 14, width: 5, height: 5, .. })
  expect form_of("The Stair", 0, each(0..180))?.pieces == 1
}

test "the two rings are different forms, though they have the same size and number of beads" {
  expect form_of("Two Rings", 0, 0) != form_of("Two Rings", 0, 90)
}
