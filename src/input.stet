// What the books and a plan have in common: lines of words, comments, ids and refusals.
import ./animals { Animal }

// Why a run is refused, in words for its user.
pub data BadInput { message: Text }

// What's wrong with one line. `each_line` adds which line it is.
pub data BadLine { reason: Text }

pub table File | after_line_number: Str {
  books        | ""
  plan         | " of the plan"
}

// Passes on the words of each line that has any.
pub fn each_line(file: File, text: Str, handle: fn([Str]) fails BadLine) {
  for index, line in with_plain_line_ends(text).lines() {
    words = words_of(line)
    if words.is_empty() { continue }

    handle(words) catch bad {
      fail BadInput { message: "line {index + 1}{file.after_line_number}: {bad.reason}" }
    }
  }
}

fn with_plain_line_ends(text: Str) -> Text { text.replace("\r\n", "\n").replace("\r", "\n") }

// A word that begins with # starts a comment.
fn words_of(line: Str) -> List<Str> {
  // Files that were joined may each begin with a byte-order mark.
  var words = line.trim_prefix("\u{feff}").words().list()
  if words.find_where(word => word.starts_with("#")) is some(comment) { words.truncate(comment) }
  words
}

pub fn parse_animal(word: Str) -> Animal {
  Animal.read(word) else fail BadLine { reason: "{word} isn't an id such as CA:Maple" }
}
