test "any number of stars can be made, and each has a mass and a finite place and speed" {
  count = each(0, 1, 2, 7, 500)
  stars = about_to_collide(count)
  expect stars.size == count
  expect stars.all(star => star.mass > 0.0)
  expect stars.all(star => star.position.length().is_finite() and star.velocity.length() < 5.0)
}

test "the pair's center of mass stays near the origin" {
  var mass: F32 = 0.0, moment = Vector {}, momentum = Vector {}
  for star in about_to_collide(4000) {
    mass += star.mass
    moment = moment.plus(star.position.times(star.mass))
    momentum = momentum.plus(star.velocity.times(star.mass))
  }

  expect mass.is_near(1.6, 0.001)
  expect moment.length() < 0.1 and momentum.length() < 0.1
}
