test "the travel is split into equal regions" {
  settings = Settings { low: -100, high: 300, regions: 4 }
  positions: List<Position> = [-500, -100, -1, 0, 99, 100, 299, 300, 900]
  expect positions.map(position => settings.region_of(position)) == [0, 0, 0, 1, 1, 2, 3, 3, 3]
}
