// A built courtyard as text, for the browser's storage and for links. Nothing that's read is
// trusted.
import codec
import json { Json }
import ../park/courtyard { Courtyard }
import ../rules/design { Design, Extent, Wall }
import ../rules/route { Move }
import ../rules/space { Span }

// `sealing` is new each time that it's sealed, and is what its prize is known by once it's taken.
pub data Kept { built: Courtyard = Courtyard(design.blank), sealing: Text = "" }

// A wall is its from and to in east, north and ana. A draft has no route.
data Written { name: Text, walls: List<[Int; 6]>, route: Text? = none, sealing: Text? = none }
Written is Json

pub data Damaged {}

const link_start = "courtyard="

// No attempt notes a slanted walk of over 41 cm either way, and a long one is slow to verify.
const longest_readable_slant = 50

fn Written.new(built: Courtyard) -> Written {
  walls = built.design.walls.map(wall => {
    Extent { east, north, ana } = wall.extent
    [east.low, east.high, north.low, north.high, ana.low, ana.high]
  })

  route = built.seal.map(seal => seal.route.map(word_for).join(" "))
  Written { name: built.design.name, walls, route }
}

fn Written.verified(self) -> Courtyard {
  moves =
    (@route else fail Damaged {}).words().list().map(word => move_in(word) else fail Damaged {})
  walls = @walls.map(wall_of)

  // Some that are in visitors' browsers and links have a name that's all white space.
  plans = Design(@name, walls) catch :blank_name { Design(design.blank.name, walls) }
  Courtyard(plans).sealed_by(moves)
}

fn wall_of(ends: [Int; 6]) -> Wall {
  (east, north, ana) = (Span(ends[0], ends[1]), Span(ends[2], ends[3]), Span(ends[4], ends[5]))
  Wall(Extent { east, north, ana })
}

// A route may have thousands of moves, so each is written briefly.
fn word_for(move: Move) -> Text {
  match move {
    :turn(amount) => "t{amount}"
    :across(distance) => "a{distance}"
    :north(distance) => "n{distance}"
    :slant(across, north) => "{across},{north}"
  }
}

fn move_in(word: Str) -> Move? {
  if word.strip_prefix("t") is some(amount) { return :turn(try number_in(amount)) }
  if word.strip_prefix("a") is some(distance) { return :across(try number_in(distance)) }
  if word.strip_prefix("n") is some(distance) { return :north(try number_in(distance)) }
  (across, north) = word.cut(',')
  (right, ahead) = (try number_in(across), try number_in(try north))
  if max(right.abs(), ahead.abs()) > longest_readable_slant { none } else { :slant(right, ahead) }
}

// It's small enough that no sum of them can overflow.
fn number_in(digits: Str) -> Int? { Int(try i32.of(try digits.to_int())) }

pub fn Kept.text(self) -> Text {
  json.encode(Written { ..Written(@built), sealing: @sealing })
}

pub fn read_saved(text: Str) -> Kept {
  {
    written = json.decode_saved<Written>(text)
    Kept { built: written.verified(), sealing: written.sealing else "" }
  } catch _ {
    Kept { built: Courtyard(salvage(text)) }
  }
}

// The name and each of the walls, if they can be read and keep the rules.
fn salvage(text: Str) -> Design {
  saved = json.parse(text) catch _ { return design.blank }
  var plans = design.blank
  if saved.at("name").as_text() is some(name) {
    plans = Design(name, []) catch _ { design.blank }
  }

  for item in saved.at("walls").as_list() else return plans {
    plans = plans.edited(:add(wall_of(item.decode<[Int; 6]>()).extent)) catch _ { continue }
  }

  plans
}

// These two are about the part of a link that follows its "#".
pub fn link_to(built: Courtyard) -> Text {
  link_start + codec.base64_url(json.encode(Written(built)))
}

// It's none if this isn't meant as a link to a courtyard, even one that's been cut short.
pub fn read_link(fragment: Str) -> Courtyard? {
  if fragment.is_empty() { return none }
  if link_start.starts_with(fragment) { fail Damaged {} }
  encoded = try fragment.strip_prefix(link_start)
  text = codec.from_base64_exact(encoded, codec.base64_url_safe) else fail Damaged {}
  written = json.decode<Written>(text) catch _ { fail Damaged {} }
  written.verified()
}
