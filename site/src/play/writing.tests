import random
import ../park/courtyard { Refusal, lid, short_east_wall, thin_court, way_round }
import ../rules/design { Edit, Flaw }
import ./attempt { route_of, trying, wander }

const sealed = thin_court().sealed_by(way_round)

// A copy of The Thin Court that was sealed by the usual route.
pub fn usual_link() -> Text { link_to(sealed) }

// What someone could make by altering a link.
pub fn forged_link(draft: Courtyard, moves: [Move]) -> Text {
  link_with(json.encode(Written { ..Written(draft), route: moves.map(word_for).join(" ") }))
}

// The slowest to verify that we could make. It's at the limit, and paces a centimeter from one wall
// with 19 others just inside her elbow room.
pub fn slowest_link() -> Text {
  beside = Extent { east: Span(30, 200), north: Span(-500, -400), ana: Span(-300, -10) }
  nearest = Extent { ..beside, east: Span(10, 200) }
  draft = thin_court(edits: List.filled(19, Edit.add(beside)) + [:add(nearest)])
  there: List<Move> = [:across(9), :turn(900), :across(-100), :north(100), :turn(-900)]
  pacing = List.filled_by(24_988, move => Move.north((1 - move % 2 * 2) * (4 - move / 23_000)))
  back: List<Move> = [:north(-100), :across(-9), :turn(900), :across(100)]
  forged_link(draft, there + pacing + back + way_round[1..])
}

fn link_with(text: Str) -> Text { link_start + codec.base64_url(text) }

// This is what's in visitors' browsers and links, so it has to go on opening.
const thin_text = `{"name":"My courtyard","walls":[[-300,300,-300,-270,-130,130],`
  + `[-300,300,270,300,-130,130],[-300,-270,-270,270,-130,130],[270,300,-270,270,-130,130]],`
  + `"route":"t900 a240 n560 a-240"}`

expect link_to(sealed) == link_with(thin_text) and read_saved(thin_text).built == sealed

test "a courtyard reads back from a link and from the storage, whatever its name" (name: Text) {
  slanted: List<Move> = [:slant(-3, 4), :slant(3, -4), :turn(-2700)] + way_round[1..]
  for chosen in [name, "<b>Tilt</b> & Ünd", `"#%20\ `, "🦒".repeat(40)] {
    if not (1 <= chosen.char_count() <= 40) or chosen.is_blank() { continue }
    draft = thin_court(edits: [:rename(chosen)])
    expect read_link(link_to(draft.sealed_by(slanted))) == draft.sealed_by(slanted)
    for kept in [Kept { built: draft }, Kept { built: draft.sealed_by(slanted), sealing: "7" }] {
      expect read_saved(kept.text()) == kept
    }
  }
}

test "every move that an attempt can note reads back" (seed: u32) {
  var dice = random.new(seed), strolling = trying(thin_court())
  wander(edit strolling, edit dice)
  for move in route_of(strolling) { expect move_in(word_for(move)) == move }
}

test "a link whose route fails, or whose walls are open, is refused for that" {
  expect read_link(forged_link(thin_court(edits: [:add(lid)]), way_round)) fails Refusal.not_reached
  expect read_link(
    forged_link(thin_court(edits: [:change(3, short_east_wall)]), way_round)
  ) fails Refusal.not_closed
  expect read_link(forged_link(thin_court(), [:north(2_000_000_000)])) fails Refusal.too_long
  expect read_link(link_to(thin_court())) fails Damaged {}
}

test "a link that breaks a building rule is refused for that" {
  (from, to, flaw) = each(
    ("My courtyard", "", Flaw.bad_name),
    ("My courtyard", "x".repeat(41), Flaw.bad_name),
    ("My courtyard", " ".repeat(41), Flaw.bad_name),
    ("[[", "[[85,100,0,10,0,10],[", Flaw.off_grid),
    ("[[", "[[70,100,0,10,0,10],[", Flaw.near_middle),
    ("[[", "[[80,80,0,10,0,10],[", Flaw.backward),
    ("[[", "[[80,9000000000000000000,0,10,0,10],[", Flaw.off_plot),
    ("[[", "[" + "[400,410,0,10,0,10],".repeat(21) + "[", Flaw.too_many_walls),
  )
  found = read_link(link_with(thin_text.replace(from, to))) catch Flaw(reason) {
    expect reason == flaw
    none
  }

  expect found is none
}

test "a link that's cut short anywhere is damaged, and so is one with a move that makes no sense" {
  link = link_to(sealed)
  for size in 1..link.size { expect read_link(link[..size]) fails Damaged {} }
  for word in [
    "x", "t", "a1.5", "3,", "51,1", "1,-51", "1,2,3", "t9223372036854775807",
    "n-9223372036854775808",
  ] {
    expect read_link(link_with(thin_text.replace("t900", "{word} t900"))) fails Damaged {}
  }
}

expect read_link(each("", "top")) is none

test "whichever letter of a link is changed, it's refused or it's a courtyard that's verified" {
  set_time_limit(120s)
  link = link_to(sealed)
  for at in link_start.size..link.size {
    for letter in ["A", "z", "0", "_", "é"] {
      built = read_link(link[..at] + letter + link[at + 1..]) catch _ { continue }
      seal = built?.seal else panic("a link is never a draft")
      solids = built?.solids else panic("it's there")
      expect route.follow(courtyard.doorstep, solids, seal.route).touches(:ball(courtyard.jewel))
    }
  }
}

test "a stored courtyard whose route fails opens as a draft, with every sound wall" {
  (from, to) = each(
    ("n560", "n56"),
    ("n560", "north"),
    (`"t900 a240 n560 a-240"`, "7"),
    ("[[", "[[85,100,0,10,0,10],["),
    ("[[", "[null,[1,2],["),
  )
  expect read_saved(thin_text.replace(from, to)) == Kept { built: thin_court() }
}

expect read_saved(each("", "7", "\{", `{"walls":7}`, `{"name":""}`)) == Kept {}

test "a link or a stored courtyard whose name is any white space keeps all but its name" {
  space = each(" ", "\t", "\n", "\u{a0}", "\u{2003}", "\u{3000}", "\u{200b}")
  text =
    json.encode(Written { ..Written(sealed), name: space.repeat(each(1, 3, 40)), sealing: "7" })
  expect read_link(link_with(text)) == sealed
  expect read_saved(text) == Kept { built: sealed, sealing: "7" }
  expect read_saved(text.replace("n560", "n56")) == Kept { built: thin_court() }
}
