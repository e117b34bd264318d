import ./sketch { box }

const square = "[[[0,0],[2,0,7],[2,1.5],[0,1.5]]]"

fn collection(kind: Str, coordinates: Str, members: Str = `"properties":null`) -> Text {
  """
    \{"features":[\{{members},"geometry":\{"type":"{kind}","coordinates":{coordinates}}}]}
    """
}

test "polygons are read, alone or in groups" {
  expected = [box("#1", 0.0, 0.0, 2.0, 1.5)]
  expect outlines(collection("Polygon", square)) == expected
  expect outlines(collection("MultiPolygon", "[{square}]")) == expected
}

fn name_given(members: Str) -> Text { outlines(collection("Polygon", square, members))[0].name }

test name_given {
  `"id":1,"properties":{"id":2,"name":"School"}` => "School"
  `"id":1,"properties":{"id":2,"name":""}`       => "2"
  `"id":"way/7","properties":{"name":null}`      => "way/7"
}

test "a shape that can't be used is refused, and never skipped" {
  expect outlines(collection("Point", "[0,0]")) fails json.Error {
    path: "features[0].geometry",
    ..,
  }

  coordinates = each("[]", "[[[0,0],[1,1]]]", "[[[0,0],[1,1],[1]]]", "[[[0,0],[1,1],[1,1e9]]]")
  expect outlines(collection("Polygon", coordinates)) fails json.Error { .. }
}
