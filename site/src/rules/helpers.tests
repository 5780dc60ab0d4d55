// Small burrows for the tests.
import ./crowd { Crowd }
import ./grid { Spot, spot_at }
import ./tunnels { Tunnels }

// The spots of a level corridor, and those just beneath it, where a test can dig side rooms.
pub fn along(column: Int) -> Spot { spot_at(column, 4) }
pub fn beneath(column: Int) -> Spot { spot_at(column, 5) }

pub fn corridor(length: Size) -> Tunnels {
  var tunnels = Tunnels()
  tunnels.dig_along(List.filled_by(length, along))
  tunnels
}

pub fn crowd_at(spots: [Spot]) -> Crowd {
  var crowd = Crowd()
  for spot in spots { crowd.add(spot) }
  crowd
}

pub fn spots_of(crowd: Crowd) -> List<Spot> { crowd.strides.map(stride => stride.to) }
