test "every kind of day comes up, and its legs differ" {
  var days = Set<Text>()
  for _ in 0..1000 {
    Weather { outline, legs } = draw()
    words = [outline.thermal_m_s, outline.thermal_radius_m, outline.headwind_m_s, outline.gust_m_s]
    days.add(words.map(outlook => outlook.called).join(" "))
    expect legs.size == 8 and legs.all(leg => outline.covers(leg))
    expect legs.any(leg => leg != legs[0])
  }

  expect days.size == 3 * 2 * 3 * 3
}
