// Where things go in the picture of the station, whose center is the origin.
import ./goods { Good, Species }
import ./web { Web }

pub const ring_radius = 322.0
const web_radius = 218.0

pub data Point { x: F64, y: F64 }

pub fn Point.text(self) -> Text { "{@x.to_fixed(1)} {@y.to_fixed(1)}" }

// The berths are laid out like the hours on a clock, from twelve.
fn on_clock(hour: Int, radius: F64) -> Point {
  angle = (F64(hour) * 30.0).to_radians()
  Point { x: radius * angle.sin(), y: -radius * angle.cos() }
}

// The player's items come and go by the top left corner.
pub const gangway = Point { x: -370.0, y: -300.0 }

// The rival is moored outside the ring, in the top right corner.
pub const mooring = Point { x: 338.0, y: -334.0 }

pub fn berth(species: Species) -> Point { on_clock(Int(species), ring_radius) }

// A good starts beside its maker at a pull of 0, and is at the center at a pull of 1.
pub fn node(good: Good, pull: F64) -> Point {
  on_clock(Int(good.maker()), web_radius * (1.0 - pull))
}

// The more swaps a good is in, the further it's pulled. Only one can go all the way, so that two
// busy goods don't meet in the middle. That's the money, or the hub while there's none.
pub fn pulls(web: Web, money: Good?) -> List<F64> {
  // The money is at the center, and every other good is less than halfway there.
  claim result.size == 12
  claim if money is some(center) {
    every good: Good {
      if good == center { result[Int(good)] == 1.0 } else { result[Int(good)] < 0.5 }
    }
  }

  leader = money else web.hub()
  Good.all.map(good => if money == good { 1.0 } else { pull_for(web.share(good), good == leader) })
}

fn pull_for(share: Int, is_leader: Bool) -> F64 {
  claim is_leader or result < 0.5

  (F64(share - 20) / 60.0).clamp(0.0, if is_leader { 1.0 } else { 0.35 })
}
