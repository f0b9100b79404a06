import ./rules/chapters { chapters }
import ./rules/network { links_of }
import ./rules/stars { star_at }

test "every chapter is drawn to one scale, inside the map" {
  network = chapters[each(0..chapters.size)].puzzle.solution
  chart = Chart.of(network.stars, each(false, true))
  scale = chart.points[0].distance_to(chart.points[1]) / F64(network.delay(0, 1))
  for from, point in chart.points {
    expect 50.0 < point.x < chart.width - 50.0 and 50.0 < point.y < chart.height - 50.0
    for to in 0..from {
      expect (point.distance_to(chart.points[to]) / scale).is_near(
        F64(network.delay(from, to)),
        6.0,
      )
    }
  }
}

test "two links that cross at their middles have their labels apart" {
  square = [star_at(0, 0), star_at(400, 400), star_at(400, 0), star_at(0, 400)]
  labels = Chart.of(square, false).label_points(links_of([(0, 1), (2, 3)]))
  expect labels[0] == Point { x: 500.0, y: 253.0 }
  expect labels[0].distance_to(labels[1]) >= label_room
}
