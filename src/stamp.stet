// The last line of sheets.html, which tells what map and plan its pages were made from. It's in
// that same file, so that no crash or copy can part them.
import bytes { Bytes }
import codec
import sha256
import ./ground { Square, Terrain }
import ./hamlet { Building, Hamlet, Landmark }
import ./plan { Plan }
import ./plan_file

// The map is taken as it was read, so its comments and spacing don't count.
data Source {
  metres_per_square: Int,
  rows: List<List<Terrain>>,
  base: Square,
  buildings: List<Building>,
  landmarks: List<Landmark>,
  plan: Text,  // as it's saved, with the hamlet's name
}

Source is Bytes

const opening = "<!-- Made from "

pub fn of(hamlet: Hamlet, plan: Plan) -> Text {
  source = Source {
    metres_per_square: hamlet.metres_per_square,
    rows: hamlet.ground.rows,
    base: hamlet.base,
    buildings: hamlet.buildings,
    landmarks: hamlet.landmarks,
    plan: plan_file.encode(hamlet, plan),
  }

  "{opening}{codec.hex(sha256.sha256(bytes.encode(source)))} -->"
}

// Returns the stamp that a file ends with, if it has one.
pub fn find(contents: [u8]) -> Text? {
  last_line = try contents.trim_end().cut_last('\n').1
  if last_line.starts_with(opening) { last_line.utf8_lossy() } else { none }
}
