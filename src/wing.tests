import ./samples { is_near, wing_of }

fn is_accepted(places: [Str], width: Str = "1", twist: Str = "0") -> Bool {
  stations = places.map(at => "\{\"at_m\":{at},\"width_m\":{width},\"twist_deg\":{twist}}")
  json.try_decode<Wing>("\{\"name\":\"a\",\"stations\":[{stations.join(",")}]}") is not none
}

test "stations run from the root to the tip, well apart" {
  expect is_accepted(["0", "3"]) and is_accepted(["0", "0.5", "15"])
  expect not is_accepted([]) and not is_accepted(["0"])
  expect not is_accepted(["0", each("2.99", "15.01", "-5")])
  expect not is_accepted(["1", "8"])
  expect not is_accepted(["0", "4", each("2", "4", "4.49"), "8"])
}

test "width and twist have limits" {
  expect is_accepted(["0", "8"], each("0.15", "2.5"), each("-6", "6"))
  expect not is_accepted(["0", "8"], width: each("0", "0.14", "2.51"))
  expect not is_accepted(["0", "8"], twist: each("-6.01", "6.01"))
}

test "the shape between stations is a straight line" {
  shape = wing_of([(0, 1.2, 0), (4, 1, 0), (8, 0.4, -3)])
  expect shape.half_span() == 8.0 and is_near(shape.area(), 14.4, 1e-9)
  expect is_near(shape.width_at(0.0), 1.2, 1e-9) and is_near(shape.width_at(6.0), 0.7, 1e-9)
  expect is_near(shape.twist_at(8.0).to_degrees(), -3.0, 1e-9)
}

test "a part is named by the stations on either side" {
  shape = wing_of([(0, 1.2, 0), (4, 1, 0), (8, 0.4, -3)])
  expect shape.part_at(each(0, 3.99)) is Part { from_station: 1, to_station: 2, .. }
  expect shape.part_at(each(4, 8)) is Part { from_station: 2, to_station: 3, .. }
}
