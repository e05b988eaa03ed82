test "a key interleaves the coordinates' bits" {
  bit = each(0..grid_bits)
  value = F32(1 << bit)
  grid = Grid { origin: Vector {}, scale: 1.0 }
  expect grid.key_of(Vector { x: value }) == u64(1 << (3 * bit))
  expect grid.key_of(Vector { y: value, z: value }) == u64(6 << (3 * bit))
}
