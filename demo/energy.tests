import ./star { Vector }

const moving = Star { position: Vector {}, velocity: Vector { x: 1.0, y: -2.0, z: 2.0 }, mass: 3.0 }

expect of_star(moving) == 13.5
expect total_alone(List.filled(5000, moving)) == 67_500.0

expect text_of(13.5) == "13.500000000000000"
expect text_of(0.1) == "0.10000000000000001"
expect text_of(0.001953125) == "0.0019531250000000000"
expect text_of(1.0.nextafter(0.0)) == "0.99999999999999989"
expect text_of(0.0) == "0.0000000000000000"
