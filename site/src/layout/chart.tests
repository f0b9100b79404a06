import ../rules/chapters { chapters }

test "every chapter is drawn to one scale, inside the map" {
  network = chapters[each(0..chapters.size)].puzzle.solution
  chart = Chart.of(network.stars, each(false, true))
  scale = chart.points[0].distance_to(chart.points[1]) / F64(network.delay(0, 1))
  for from, point in chart.points {
    expect 50.0 < point.x < chart.width - 50.0 and 50.0 < point.y < chart.height - 50.0
    for to in 0..from {
      expect (point.distance_to(chart.points[to]) / scale).is_near(
        F64(network.delay(from, to)),
        6.0,
      )
    }
  }
}
