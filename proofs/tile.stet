// What's known of a tile's lanes, from its first one.

part of tile

pub proof fn lane_is_between(ramps: StripRamps, column: Column, k: Lane) {
  claim ramps.least(column) <= ramps.lane(column, k) <= ramps.greatest(column)
  claim ramps.greatest(column) - ramps.least(column) == ramps.greatest(0) - ramps.least(0)
}
