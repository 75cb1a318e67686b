// The viewer's works as text, for the browser to keep. It's about 90 KB, however much was done.
import codec
import json { Json }
import shading { vec2 }
import ./delta { Works }
import ./grid
import ./lamps { Lamp }
import ./land { Land }
import ./sluices { Sluice }

// `ground` is base64, with the four bytes of each cell's height, so that it comes back exactly.
data Kept { ground: Text, lamps: List<KeptLamp>, open_sluices: List<Sluice> }
Kept is Json { is_saved = true }

data KeptLamp { post: (F32, F32), lantern: (F32, F32) }
KeptLamp is Json

pub fn to_text(works: Works) -> Text {
  var bytes = List<u8>()
  for height in works.ground.bed { bytes.put_le32(height.bits()) }
  json.encode(Kept {
    ground: codec.base64(bytes),
    lamps: works.lamps.map(lamp => KeptLamp {
      post: (lamp.post.x, lamp.post.y),
      lantern: (lamp.lantern.x, lamp.lantern.y),
    }),
    open_sluices: works.open_sluices,
  })
}

// It's none for text that's damaged, or that has what no tool could have made.
pub fn from_text(text: Str) -> Works? {
  kept = try json.try_decode<Kept>(text)
  bytes = try codec.from_base64(kept.ground)
  if bytes.size != grid.cell_count * 4 { return none }
  var bed = List<F32>()
  for at in 0..bytes.size by 4 { bed.push(F32.from_bits(try bytes.le32(at))) }

  hung = kept.lamps.map(lamp => Lamp {
    post: vec2(lamp.post.0, lamp.post.1),
    lantern: vec2(lamp.lantern.0, lamp.lantern.1),
  })

  if hung.size > lamps.most_lamps or not hung.all(lamp => lamp.could_stand()) { return none }
  Works { ground: try Land.of(bed), lamps: hung, open_sluices: kept.open_sluices }
}
