test "there are three meteors in the sky for each grain, all flying away from the radiant" {
  (grains, radiant) = (each(1, 5, 16), Point { x: 400.0, y: 80.0 })
  shower = in_flight(grains, radiant, 200.0, each(0.0, 1.3, 4000.0))
  expect shower.size == 3 * grains
  expect shower.all(meteor => radiant.distance_to(meteor.to) > radiant.distance_to(meteor.from))
}
