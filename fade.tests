test "a cell gives the falloff table's shade at every step that's in it" {
  table = each(of_flap, of_roll)
  for cell in 0..table.cells {
    lights = table.lights[margin + cell]
    for step in step_at(F64(cell) / F64(table.cells))..=step_at(F64(cell + 1) / F64(table.cells)) {
      found = if F32(step) >= table.changes[margin + cell] { lights >> 16 } else { lights & 0xffff }
      expect found == light_at(table.strength, step)
    }
  }
}
