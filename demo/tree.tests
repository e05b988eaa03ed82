import ./galaxies
import ./plain { plain_tree }
import ./trees { all_groups, all_nodes, tree_of }

// With so few places, generated stars often share a coordinate, or lie exactly on one another.
type Place = (i8, i8, Bool)

fn star_at(place: Place) -> Star {
  Star { position: Vector { x: F32(place.0), y: F32(place.1), z: F32(Int(place.2)) }, mass: 1.0 }
}

fn stars_under(nodes: [Node], at: Int) -> List<Node> {
  var found = List<Node>()
  for i in at..Int(nodes[at].after) {
    if nodes[i].after == i + 1 { found.push(nodes[i]) }
  }

  found
}

// Returns the nodes, and the stars in their order.
fn build(given: [Star], part_count: Size) -> (List<Node>, List<Star>) {
  parts = tree_of(given, part_count)
  var stars = List<Star>()
  for group in all_groups(parts) { stars.extend(group) }
  expect stars.size == given.size.round_up(group_size)
  expect stars[given.size..].all(spare => spare == stars[given.size - 1])
  stars.truncate(given.size)
  (all_nodes(parts), stars)
}

fn is_plain(given: [Star]) -> Bool {
  var stars = copy given
  nodes = plain_tree(edit stars)
  [1, 3, 16].all(part_count => build(given, part_count) == (nodes, stars))
}

fn check_tree(given: [Star]) {
  expect is_plain(given)
  (nodes, stars) = build(given, 2)
  expect stars.size == given.size
  expect given.all(star => stars.count(s => s == star) == given.count(s => s == star))
  expect nodes.is_empty() == stars.is_empty()
  if nodes.is_empty() { return }

  expect stars_under(nodes, 0).map(node => node.center) == stars.map(star => star.position)
  for at, node in nodes {
    inside = stars_under(nodes, at)
    expect node.mass == F32(inside.size)

    var sum = Vector {}
    for star in inside { sum = sum.plus(star.center) }
    expect sum.times(1.0 / node.mass).minus(node.center).length() < 0.001
    expect inside.all(star => {
      star.center.minus(node.center).length_squared() <= node.opening_distance_squared
    })
  }
}

test "each cell has the mass and the center of its stars" (places: List<Place>) {
  check_tree(places.map(star_at))
}

test "cells have the right mass and center in a deep tree, and with many stars at one point" {
  check_tree(List.filled_by(200, i => star_at((i8(i * 37 % 101), i8(i * i % 23), i % 3 == 0))))
  check_tree(List.filled(20, star_at((1, 2, true))))
}

test "stars that only the last bits of their keys tell apart are in the plain tree's order" (
  places: List<Place>,
) {
  // The last star stretches the grid, until the others are a few of its steps apart.
  expect is_plain(places.map(star_at) + [Star { position: Vector { x: 4e7 }, mass: 1.0 }])
}

test "the stars of two galaxies are in the plain tree's order" {
  expect is_plain(galaxies.about_to_collide(each(1, 15, 16, 17, 1500)))
}
