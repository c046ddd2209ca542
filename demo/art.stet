// Four pages to turn: "What's in the egg?"

import pagecurl { Picture }

pub const width = 300
pub const height = 340

type Blob { x: F64, y: F64, wide: F64, tall: F64, color: u32 }

fn blob(x: Int, y: Int, wide: Int, tall: Int, color: u32) -> Blob {
  Blob { x: F64(x), y: F64(y), wide: F64(wide), tall: F64(tall), color }
}

const grass = blob(150, 360, 260, 90, 0x7cc26b)
const white: u32 = 0xffffff
const ink: u32 = 0x33302e

pub fn pages() -> List<Picture> {
  sun = [
    blob(90, 90, 50, 50, 0xffd23f),
    blob(200, 130, 60, 22, white),
    blob(215, 112, 32, 24, white),
    grass,
  ]
  egg = [
    grass,
    blob(150, 262, 100, 36, 0xa9743f),
    blob(150, 185, 60, 82, 0xfff6e0),
    blob(128, 160, 8, 8, 0xd9b98a),
    blob(172, 200, 11, 11, 0xd9b98a),
  ]
  flower = [
    grass,
    blob(110, 230, 5, 80, 0x3f8f46),
    blob(110, 100, 24, 34, 0xf0567a),
    blob(110, 180, 24, 34, 0xf0567a),
    blob(70, 140, 34, 24, 0xf0567a),
    blob(150, 140, 34, 24, 0xf0567a),
    blob(110, 140, 22, 22, 0xffd23f),
  ]
  chick = [
    grass,
    blob(165, 225, 78, 66, 0xffd23f),
    blob(78, 142, 24, 10, 0xf2802e),
    blob(128, 135, 48, 48, 0xffd23f),
    blob(114, 125, 7, 7, ink),
    blob(185, 228, 40, 24, 0xf5b921),
  ]
  [page(0xbfe6f7, sun), page(0xbfe6f7, egg), page(0xfff3d6, flower), page(0xd9c8f5, chick)]
}

fn page(paper: u32, blobs: [Blob]) -> Picture {
  pixels = List.filled_by(width * height, i => {
    (x, y) = (F64(i % width), F64(i / width))
    top = blobs.last_where(b => ((x - b.x) / b.wide).hypot((y - b.y) / b.tall) < 1.0)
    0xff00_0000 | (top?.color else paper)
  })

  Picture.new(width, height, pixels) catch _ { panic("the pixels were counted from the size") }
}
