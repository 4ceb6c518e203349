fn is_accepted(places: [Str], width: Str = "1", twist: Str = "0") -> Bool {
  stations = places.map(at => "\{\"at_m\":{at},\"width_m\":{width},\"twist_deg\":{twist}}")
  json.try_decode<Wing>("\{\"name\":\"a\",\"stations\":[{stations.join(",")}]}") is not none
}

test "stations run from the root to the tip, well apart" {
  expect is_accepted(["0", "3"]) and is_accepted(["0", "0.5", "15"])
  expect not is_accepted([]) and not is_accepted(["0"])
  expect not is_accepted(["0", each("2.99", "15.01", "-5")])
  expect not is_accepted(["1", "8"])
  expect not is_accepted(["0", "4", each("2", "4", "4.49"), "8"])
}

test "width and twist have limits" {
  expect is_accepted(["0", "8"], each("0.15", "2.5"), each("-6", "6"))
  expect not is_accepted(["0", "8"], width: each("0", "0.14", "2.51"))
  expect not is_accepted(["0", "8"], twist: each("-6.01", "6.01"))
}
