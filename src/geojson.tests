import random
import ./sketch { box, points }

const square = "[[[0,0],[2,0,7],[2,1.5],[0,1.5]]]"

fn collection(kind: Str, coordinates: Str, members: Str = `"properties":null`) -> Text {
  """
    \{"features":[\{{members},"geometry":\{"type":"{kind}","coordinates":{coordinates}}}]}
    """
}

test "polygons are read, alone or in groups" {
  expected = [box("#1", 0.0, 0.0, 2.0, 1.5)]
  expect outlines(collection("Polygon", square)) == expected
  expect outlines(collection("MultiPolygon", "[{square}]")) == expected
}

test "a polygon's later rings are its holes" {
  corners = "[[0,0],[2,0],[2,1.5],[0,1.5]]"
  var expected = box("#1", 0.0, 0.0, 2.0, 1.5)
  for is_hole in [true, false, true] { expected.add_ring(sketch.ring(0.0, 0.0, 2.0, 1.5), is_hole) }
  polygon = "[{corners},{corners}]"
  expect outlines(collection("MultiPolygon", "[{polygon},{polygon}]")) == [expected]
}

fn name_given(members: Str) -> Text { outlines(collection("Polygon", square, members))[0].name }

test name_given {
  `"id":1,"properties":{"id":2,"name":"School"}` => "School"
  `"id":1,"properties":{"id":2,"name":""}`       => "2"
  `"id":"way/7","properties":{"name":null}`      => "way/7"
}

test "a shape that can't be used is refused, and never skipped" {
  expect outlines(collection("Point", "[0,0]")) fails json.Error {
    path: "features[0].geometry",
    ..,
  }

  coordinates = each("[]", "[[[0,0],[1,1]]]", "[[[0,0],[1,1],[1]]]", "[[[0,0],[1,1],[1,1e9]]]")
  expect outlines(collection("Polygon", coordinates)) fails json.Error { .. }
}

test "a street has its own width, or else the usual one" {
  lines = [points([(0.0, 0.0), (3.0, 4.0)])]
  own = collection(
    "LineString",
    "[[0,0],[3,4]]",
    each(`"properties":{"width":4.35}`, `"properties":{"width":"4.35"}`),
  )
  expect centre_lines(own, 6000) == [Street { name: "#1", width: 4350, lines }]
  without = collection("MultiLineString", "[[[0,0],[3,4]]]")
  expect centre_lines(without, 6000) == [Street { name: "#1", width: 6000, lines }]
  expect centre_lines(without, none) fails json.Error { path: "features[0]", .. }
}

test "a street with no length, or a width that's wrong, is refused" {
  expect centre_lines(collection("LineString", "[[1,1],[1,1]]"), 6000) fails json.Error { .. }
  expect centre_lines(collection("Polygon", square), 6000) fails json.Error { .. }
  members =
    each(`"properties":{"width":0}`, `"properties":{"width":"12 ft"}`, `"properties":{"width":[]}`)
  expect centre_lines(collection("LineString", "[[0,0],[3,4]]", members), 6000) fails json.Error {
    path: "features[0].properties.width",
    ..,
  }
}

test "a short number is read as any other is" (whole: u32, fraction: u32, places: u8) {
  written = "{whole}.{"{fraction}".pad_start(places % 12, '0')}"
  expect short_number(written) == if written.size <= 15 { written.to_float() } else { none }
  expect short_number("{whole}") == F64(whole)
}

fn feature(properties: Str) -> Text {
  """
    \{"properties":{properties},"geometry":\{"type":"Polygon","coordinates":{square}}}
    """
}

fn outcome(text: Str, piece_size: Size) -> (List<Outline>, Text) {
  found = outlines(text, piece_size) catch e { return ([], "{e}") }
  (found, "")
}

test "a collection that's read in pieces has the same shapes, or the same complaint" {
  plain = feature("null")
  odd = each(plain, feature(`{"name":"}, {"}`), feature(`{"a":[{},{}]}`), "\{}", "{plain},")
  opening = each("", `"crs":[{},{}],`, `"type":1,`)
  ending = each("", `,"type":1`, `,"features":[]`, `,"more":[{},{}]`)
  text = "\{{opening}\"features\":[{plain}, {odd},\n{plain},{plain}]{ending}}"
  for piece_size in [1, 150] { expect outcome(text, piece_size) == outcome(text, text.size) }
}

test "an ordinary collection is read in pieces" {
  text = "\{\"features\":[{feature("null")}, {feature("null")}],\"type\":1}"
  pieces = cut_between_features(text, 1)
  expect (pieces.size, read_pieces(pieces, outline_of).size) == (2, 2)
}

// Each is what's written, and the width that it stands for, which is 0 if it's wrong.
const written_widths: List<(Text, Int?)> = [
  ("null", none),
  ("1.5", 1500),
  (`"1"`, 1000),
  ("12", 12_000),
  (`"9.25"`, 9250),
  ("0", 0),
  (`"12 ft"`, 0),
]

test "a street has its `width`, or else the narrowest in other capitals, or else the usual" (
  seed: u64,
) {
  var rng = random.new(seed), given = Map<Text, (Text, Int?)>()
  for _ in 0..rng.below(5) {
    mixed = ["wW", "iI", "dD", "tT", "hH"].map(pair => "{Char(pair[rng.below(2)])}").join("")
    name = ["width", "WIDTH", mixed, mixed, "ROAD_WIDTH", "widths"][rng.below(6)]
    given[name[..]] = written_widths[rng.below(7)]
  }

  members = `"properties":{` + given.map((name, value) => "\"{name}\":{value.0}").join(",") + "}"
  text = collection("LineString", "[[0,0],[3,4]]", members)
  usual: Width? = if rng.below(2) == 0 { 6000 } else { none }
  others = given.filter_map((name, value) => if name.size == 5 { value.1 } else { none })
  expected = given.get("width")?.1 else others.min() else usual.map(width => Int(width)) else 0
  if expected == 0 {
    expect centre_lines(text, usual) fails json.Error { .. }
  } else {
    expect centre_lines(text, usual)[0].width == expected
  }
}

test "a wrong width in capitals is named" {
  members = `"properties":{"Width":3,"WIDTH":"wide"}`
  expect centre_lines(collection("LineString", "[[0,0],[3,4]]", members), 6000) fails json.Error {
    path: "features[0].properties.WIDTH",
    ..,
  }
}
