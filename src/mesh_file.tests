import random
import ./geometry { Triangle }
import ./polygon
import ./shapes { as_obj, as_text_stl, cube, point, quad }

fn parse(contents: [u8]) -> List<Triangle> {
  var mesh = Mesh {}
  add_to(edit mesh, contents)
  mesh.triangles()
}

const corner = Triangle {
  a: point(0.0, 0.0, 0.0),
  b: point(1.5, 0.0, 0.0),
  c: point(0.0, -2.0, 0.0),
}

const text_stl = """
  solid corner
    facet normal 0 0 0
      outer loop
        vertex 0 0 0
        vertex 1.5e+00 0 0
        vertex 0 -2 0
      endloop
    endfacet
  endsolid corner

  """

const obj_vertices = "v 0 0 0\nv 1.5 0 0\nv 0 -2 0\n"

fn binary_stl(last: F32) -> List<u8> {
  var bytes = "solid, though it's binary".pad_end(80).into_bytes()
  bytes.put_le32(1)
  for n in [F32(9), 9.0, 9.0, 0.0, 0.0, 0.0, 1.5, 0.0, 0.0, 0.0, -2.0, last] {
    bytes.put_le32(n.bits())
  }

  bytes.put_le16(0)
  bytes
}

test "each format gives the same triangle" {
  expect parse(binary_stl(0.0)) == [corner]
  expect parse(text_stl) == [corner]
  expect parse(obj_vertices + "f 1 2 3") == [corner]
}

test "a text STL may have capitals, CR LF and several solids" {
  expect parse(text_stl.upper_ascii().replace("\n", "\r\n") + text_stl) == [corner, corner]
}

test "an OBJ may have polygons, colors, textures, comments and relative corners" {
  text = "\u{feff}v 0 0 0 1 0 0\r\nv 1 0 0 # red\nv 1 1 0\nv 0 1 0\nvt 0 0\no plate\nf 1/1 2//1 \\\n -2/1/1 -1\n"
  expect parse(text)
    == quad(point(0.0, 0.0, 0.0), point(1.0, 0.0, 0.0), point(1.0, 1.0, 0.0), point(0.0, 1.0, 0.0))
}

test "an OBJ's face keeps the corners that follow a backslash with no space before it" {
  text = "v 0 0 0\nv 1 0 0\nv 1 1 0\nv 0 1 0\nvt 0 0\nf 1/1 2/1 3/1\\\n4/1\n"
  expect parse(text)
    == quad(point(0.0, 0.0, 0.0), point(1.0, 0.0, 0.0), point(1.0, 1.0, 0.0), point(0.0, 1.0, 0.0))
}

fn any_of(edit rng: random.Rng, choices: [Str]) -> Text { choices[rng.below(choices.size)] }

// A statement with any spacing, wrapping and ending, and perhaps a line that doesn't matter.
fn laid_out(edit rng: random.Rng, keyword: Str, words: [Text]) -> Text {
  var text: Text = keyword
  for word in words {
    text.add(any_of(edit rng, [" ", "\t ", " \\\n", "\\\n", "\\\r\n  ", "\\ \n", "\\\n\\\n"]))
    text.add(word)
  }

  text.add(any_of(edit rng, ["\n", " \r\n", "# f 1 2 3\n", " # in parts\\\n"]))
  text + any_of(edit rng, ["", "\n", "vn 0 0 \\\n1\n", "o arm\\\n", "mtllib parts\\\r\n"])
}

test "an OBJ gives the same triangles however its lines are laid out" (seed: u64) {
  var rng = random.new(seed), text = "", expected = List<Triangle>()
  for _ in 0..3 {
    corners = List.filled_by(rng.between(3, 6), _ => point(rng.normal(), rng.normal(), 1.0))
    for spot in corners {
      text.add(laid_out(edit rng, "v", ["{spot.x}", "{spot.y}", "1"]))
    }

    suffix = any_of(edit rng, ["", "/1", "//1", "/1/1"])
    words = List.filled_by(corners.size, n => "{n - corners.size}{suffix}")
    text.add(laid_out(edit rng, "f", words))
    for [a, b, c] in polygon.cut(corners) {
      expected.push(Triangle { a: corners[a], b: corners[b], c: corners[c] })
    }
  }

  expect parse(text) == expected
}

// What a file's parts may be. Guides are curves, lines and points, which aren't surface.
type Part = obj_faces | stl_solid | guides | curved_surface

fn text_of(part: Part, triangles: [Triangle]) -> Text {
  match part {
    :obj_faces => as_obj(triangles)
    :stl_solid => as_text_stl(triangles)
    :guides => obj_vertices + "curv 0 1 -1 -2\ncurv2 1 2\nl -1 -2\np -1\ng surf facet\n# vertex\n"
    :curved_surface => obj_vertices + "surf 0 1 0 1 -1 -2 -3 -1\n"
  }
}

// Begins and ends each line in any of the ways that a file might.
fn restyled(edit rng: random.Rng, text: Str) -> Text {
  var styled = ""
  for line in text.lines() {
    styled.add(any_of(edit rng, ["", "", "\t", "\u{feff}", " \u{feff}\u{feff} "]) + line)
    styled.add(any_of(edit rng, ["\n", "\r\n", "\r", "\n\r", "\r\r\n"]))
  }

  styled
}

test "files that are joined in any way are read whole, or else refused" (seed: u64) {
  var rng = random.new(seed), text = each("", "\n"), expected = List<Triangle>()
  parts = List.filled_by(rng.between(1, 3), _ => Part.all[[0, 0, 1, 1, 2, 3][rng.below(6)]])
  for part in parts {
    triangles = cube(rng.normal(), 9.0)[..rng.between(1, 3)]
    text.add(restyled(edit rng, text_of(part, triangles)))
    if part is :obj_faces | :stl_solid { expected.extend(triangles) }
  }

  is_mixed = parts.has(:stl_solid) and parts.any(part => part != :stl_solid)
  if is_mixed or parts.has(:curved_surface) or expected.is_empty() {
    expect parse(text) fails _
  } else {
    expect parse(text) == expected
  }
}

// STL only needs some space between its words, so a line may end before any but a solid's name.
fn rewrapped(edit rng: random.Rng, text: Str) -> Text {
  (kept, broken) = ([0.0, 0.1, 0.9][rng.below(3)], [0.0, 0.0, 0.05][rng.below(3)])
  before = any_of(edit rng, ["none", "none", "facet", "outer", "endloop", "endfacet", "endsolid"])
  var wrapped = ""
  for line in text.lines() {
    for n, word in line.words().list() {
      is_break = word == before or word != "part" and rng.chance(if n == 0 { kept } else { broken })
      wrapped.add((if is_break { "\n" } else { any_of(edit rng, [" ", "\t"]) }) + word)
    }
  }

  (if rng.chance(0.2) { wrapped.upper_ascii() } else { wrapped }) + "\n"
}

test "a joined text STL is read whole or refused, wherever its lines end" (seed: u64) {
  var rng = random.new(seed)
  (triangles, other) = (cube(0.0, 1.0)[..rng.between(1, 3)], cube(2.0, 3.0)[..1])
  name = any_of(edit rng, ["part", "part#1", "part #1"])
  wrapped = rewrapped(edit rng, as_text_stl(triangles)).replace("part", name)
  whole = text_of(each(Part.obj_faces, Part.stl_solid), other)
  (text, expected) =
    each((wrapped + whole, triangles + other), (whole + wrapped, other + triangles))
  found = parse(text) catch _ { return }
  expect found == expected
}

test "a line that's broken in two, or a facet that's run together, loses nothing with no word" {
  square = "v 0 0 0\nv 1 0 0\nv 1 1 0\nv 0 1 0\nf 1 2 3 4\nf 4/1 3/1 2/1 \\\n-4/1\n"
  ending = each("\r", "\n", "\r\r\n")
  var damaged: List<(Text, Text)> = [
    (square, square.replace("\n", ending)),
    (text_stl + text_stl, "solid\n{text_stl.lines()[1..8].join(" ")}\nendsolid\n{text_stl}"),
  ]
  for at, byte in square.bytes {
    if byte == ' ' {
      damaged.push((square, "{square[..at]}{ending}{square[at + 1..]}"))
    }
  }

  for (whole, text) in damaged {
    triangles = parse(text) catch _ { continue }
    expect triangles == parse(whole)
  }
}

test "each kind of line ending counts as one line" {
  ending = each("\n", "\r", "\r\n")
  expect parse((obj_vertices + "\nf 1 2").replace("\n", ending)) fails :bad_face(5)
  expect parse(text_stl.replace("-2", "two").replace("\n", ending)) fails :bad_vertex(6)
}

test "a line of the other format is refused" {
  expect parse(
    obj_vertices + each("facet normal 0 0 1", "  VERTEX 0 0 0", "endfacet")
  ) fails :mixed_formats(4)
  expect parse(text_stl + each("v 0 0 0\n", "f 1 2 3\n") + text_stl) fails :mixed_formats(10)
}

test "`endfacet` after a line's first word is refused, unless it's in a comment" {
  (text, line) = each((text_stl, 10), (obj_vertices + "f 1 2 3\n", 5))
  buried = each("g endfacet", "endloop\tENDFACET# x", "endfacet endfacet", "solid #1 endfacet")
  expect parse("{text}{buried}\nendsolid") fails :run_together(line)
  for harmless in [
    "# endfacet",
    "#endfacet endfacet",
    "g arm # endfacet",
    "g endfacets x_endfacet",
  ] {
    expect parse("{text}{harmless}\nendsolid") == [corner]
  }
}

test "an OBJ's older faces are read, and its older patches are refused" {
  expect parse(obj_vertices + "fo 1 2 3") == [corner]
  expect parse(obj_vertices + each("bsp", "bzp", "cdp") + " 1 2 3") fails :curved_surface(4)
}

test "a facet that never ends is refused" {
  unended = text_stl.replace("endsolid", "facet normal 0 0 1\nendsolid")
  expect parse(unended) fails :cut_short
  expect parse(unended + text_stl) fails :bad_face(12)
}

test "a damaged binary STL is refused" {
  expect parse(binary_stl(0.0)[..133]) fails :wrong_size
  expect parse(binary_stl(0.0) + [0]) fails :wrong_size
  expect parse(binary_stl(each(F32.nan(), F32.infinity()))) fails :bad_triangle(1)
}

test "a damaged text STL is refused" {
  expect parse(text_stl.replace("endsolid corner", "")) fails :cut_short
  expect parse(text_stl.replace("-2", "two")) fails :bad_vertex(6)
  expect parse(text_stl.replace("vertex 0 0 0", "")) fails :bad_face(8)
}

test "an OBJ's face needs three vertices that exist" {
  face =
    each("f", "f 1 2", "f 1 2 4", "f 0 1 2", "f 1 2 -4", "f 1 2 x", "f 1 2 -9223372036854775808")
  expect parse(obj_vertices + face) fails :bad_face(4)
  expect parse(obj_vertices + "f 1 2 3 \\") fails :cut_short
}

test "an OBJ's faces can't name the vertices of an earlier file" {
  var mesh = Mesh {}
  add_to(edit mesh, "v 7 7 7\nv 8 7 7\nv 7 8 7\nf 1 2 3")
  add_to(edit mesh, obj_vertices + "f 1 2 -1")
  expect mesh.triangle(1) == corner
  expect add_to(edit mesh, obj_vertices + each("f 1 2 -4", "f 0 1 2")) fails :bad_face(4)
  expect add_to(edit mesh, obj_vertices) fails :no_triangles
}

expect parse(each("v 1 2", "v 1 2 nan", "v 1 2 1e39")) fails :bad_vertex(1)
expect parse(each("", "ply\n", "solid\nendsolid")) fails :no_triangles

test "a binary STL that we write has its normals, and reads back the same" {
  triangles = cube(-1.5, 2.0)
  var bytes = stl.header(12)
  for triangle in triangles {
    points = [triangle.normal().normalize_or_zero(), triangle.a, triangle.b, triangle.c].map(
      place => [F32(place.x), F32(place.y), F32(place.z)]
    )
    bytes.extend(stl.encode(points[0], points[1], points[2], points[3]))
  }

  expect parse(bytes) == triangles
  expect [84, 88, 92].map(at => F32.from_bits(bytes.load_le32(at))) == [0.0, 0.0, -1.0]
}
