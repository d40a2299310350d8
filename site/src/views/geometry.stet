// Where things are in the scene, in the units of its viewBox.
import ../bee { Site }
import ../cluster { BeeId }
import ../layout { spots }

pub const scene_width = 1000
pub const scene_height = 760

pub data Point { x: Int, y: Int }

pub fn place_of(id: BeeId) -> Point {
  Point { x: scene_width / 2 + 43 * spots[id].column, y: 148 + 76 * spots[id].row }
}

pub table entrance_of(site: Site) -> Point {
  :oak   => Point { x: 200, y: 668 }
  :tower => Point { x: 800, y: 618 }
}
