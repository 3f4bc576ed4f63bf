// Tells the two text formats apart, and refuses a file in which a reader would pass over the other
// format's surface, as it might where files were joined.
import ./damage { Damage }
import ./lines { Lines }

pub type Format = obj | text_stl

pub fn Format.of(text: [u8]) -> Format {
  for line in Lines(text) {
    word = line.words().first() else continue
    return if word.equals_no_case_ascii("solid") { :text_stl } else { :obj }
  }

  :obj
}

// `fo` is an old spelling of `f`.
pub fn is_obj_face(keyword: [u8]) -> Bool { keyword is "f" | "fo" }

// Whether a statement that begins with this word gives part of a mesh in this format.
pub fn Format.has_mesh_keyword(self, word: [u8]) -> Bool {
  match self {
    :obj => word == "v" or is_obj_face(word)
    :text_stl => ["facet", "vertex", "endfacet"].any(keyword => word.equals_no_case_ascii(keyword))
  }
}

// A reader calls this before it passes over a statement. Only the reader knows where one begins,
// since an OBJ's may take several lines.
pub fn Format.refuse_foreign(self, keyword: [u8], line_number: Int) {
  other: Format = if self == :obj { :text_stl } else { :obj }
  if other.has_mesh_keyword(keyword) { fail Damage.mixed_formats(line_number) }
}

// Both readers go by a line's first word, so either could pass over a facet that's run together.
pub fn refuse_buried_facets(text: [u8]) {
  for index, line in Lines(text) {
    if buries_facet(line) { fail Damage.run_together(index + 1) }
  }
}

const letter_f = ascii_set("fF")

// Whether `endfacet` comes after the line's first word, outside a comment.
fn buries_facet(line: [u8]) -> Bool {
  // Nearly every line has just numbers there, and isn't worth splitting into words.
  keyword = line.words().first() else return false
  if line[keyword.size..].find_in(letter_f) is none { return false }

  // A # in a solid's name doesn't begin a comment.
  has_name = keyword.equals_no_case_ascii("solid") or keyword.equals_no_case_ascii("endsolid")
  for n, word in (if has_name { line } else { line.cut('#').0 }).words() {
    if n > 0 and word.equals_no_case_ascii("endfacet") { return true }
  }

  false
}
