// The lines of a text file, which may have been joined from several systems' files.

const line_ends = ascii_set("\n\r")

// Each line comes without its ending, or any spaces and byte-order marks at its start.
pub type Lines { rest: [u8]? }

pub fn Lines.new(text: [u8]) -> Lines { Lines { rest: text } }

// A line ends at a line feed, a carriage return, or the pair.
pub Lines is Iterator {
  fn next(edit self) -> [u8]? {
    text = try @rest
    end = text.find_in_or_end(line_ends)
    @rest = text[end..].strip_prefix("\r\n") else text.slice(end + 1, text.size)

    var line = text[..end].trim_start()
    while line.strip_prefix("\u{feff}") is some(unmarked) { line = unmarked.trim_start() }
    line
  }
}
