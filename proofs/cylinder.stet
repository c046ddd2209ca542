// Why a tile's steps are all in the window that's loaded for it.

part of cylinder

proof fn estimate_fits(depth: Int, radius: Radius) {
  require depth.abs() <= radius + 64 * one

  spec per_unit = table_steps * one_step / radius

  claim (depth * per_unit).abs() <= 1 << 57
}

proof fn step_is_in_window(depth: StripRamps, column: Column, k: Lane, value: i32, radius: Radius) {
  require Int(value) == depth.lane(column, k)

  spec per_unit = table_steps * one_step / radius
  spec step_count = (depth.greatest(0) - depth.least(0)) * per_unit / one_step + 4
  spec row = max(0, min((depth.least(column) * per_unit - one_step) >> row_bits, last_row))

  claim 0 <= table_index(F32(value) * steps_per_unit(radius)) - row * lanes < step_count + lanes

  tile.lane_is_between(depth, column, k)
  estimate_is_close(value, radius)
}

// The estimate in fixed point is within a step of what the floats give, inside the table.
proof fn estimate_is_close(depth: i32, radius: Radius) {
  spec step = table_index(F32(depth) * steps_per_unit(radius))
  spec per_unit = table_steps * one_step / radius

  claim step == table_steps or Int(depth) * per_unit < (step + 1) * one_step
  claim step == 0 or Int(depth) * per_unit > (step - 1) * one_step

  step_is_close(depth, radius)
  lost = table_steps * one_step - per_unit * radius
  prove 0 <= lost < radius and per_unit > 0

  // Inside the table, rounding `per_unit` down loses a sixteenth of a step at most.
  if 0 <= depth < radius { prove 0 <= Int(depth) * lost <= (1 << 28) * radius }
}

proof fn step_is_close(depth: i32, radius: Radius) {
  spec step = table_index(F32(depth) * steps_per_unit(radius))

  claim step == table_steps or 4 * table_steps * Int(depth) <= (4 * step + 3) * radius
  claim step == 0 or 4 * table_steps * Int(depth) >= (4 * step - 3) * radius
}
