// Where things go in the cutaway, which is 700 by 380.
import ../rules/materials { Zone }

pub data Area { x: F64, y: F64, width: F64, height: F64 }

pub fn Area.bottom(self) -> F64 { @y + @height }

pub fn Area.middle(self) -> F64 { @x + @width / 2.0 }

// Work in progress rises from the floor.
pub fn Area.filled(self, fraction: F64) -> Area {
  Area { ..self, y: @bottom() - @height * fraction, height: @height * fraction }
}

pub table frame(zone: Zone) -> Area {
  :attic => Area { x: 162.0, y: 76.0, width: 376.0, height: 70.0 }
  :wall  => Area { x: 162.0, y: 156.0, width: 376.0, height: 120.0 }
  :crawl => Area { x: 162.0, y: 288.0, width: 376.0, height: 72.0 }
}

// `whole` is all that a layer covers, and `exposed` is the strip of it that no later layer hides.
pub data Peeled { whole: Area, exposed: Area }

// Each layer is peeled back further than the one beneath it, so that all of them can be seen. In
// an attic they pile up, and elsewhere they step down.
pub fn peel(zone: Zone, depth: Int, count: Int) -> Peeled {
  room = frame(zone)
  step = room.width / (F64(count) + 0.7)
  inset = F64(depth) * step
  outward = F64(depth) / F64(count)
  height = room.height * if zone == :attic { 0.6 + 0.5 * outward } else { 1.0 - 0.25 * outward }
  whole = Area { x: room.x + inset, y: room.bottom() - height, width: room.width - inset, height }
  Peeled { whole, exposed: Area { ..whole, width: step } }
}

test "no layer hides the strip of the one beneath it" {
  (zone, count) = (each(Zone.attic, Zone.wall, Zone.crawl), each(2..10))
  for depth in 1..count {
    beneath = peel(zone, depth - 1, count).exposed
    expect beneath.width > 30.0
      and peel(zone, depth, count).whole.x > beneath.x + beneath.width - 0.01
  }
}
