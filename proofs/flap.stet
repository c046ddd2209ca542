// Why a tile of the flap fits in its patch, however its places are rounded.

part of flap

proof fn lane_is_in_patch(
  along: StripRamps,
  length: Side,
  tiles: Span,
  column: Column,
  k: Lane,
  value: i32,
) {
  require along.lie_flat(length, tiles), tiles.start <= column <= tiles.end - tile.side
  require Int(value) == along.lane(column, k)

  claim is_in_patch(along.least(column) - to_position - slack, F32(value))
  claim is_in_patch(
    length * one - along.greatest(column) - to_position - slack,
    F32(length * one) - F32(value),
  )

  rounds_within_slack(value, length * one)
}

proof fn rounds_within_slack(value: i32, end: Int) {
  require 0 <= value <= end <= 1 << 30

  claim (F32(value).to_int_clamped(0, 1 << 30) - value).abs() <= slack
  claim ((F32(end) - F32(value)).to_int_clamped(0, 1 << 30) - (end - value)).abs() <= slack
}
