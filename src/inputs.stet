// What several routes read from a request.
import json { Json }
import server/http { Input }
import server/owned

const code_bytes = ascii_set_where(c => c.is_letter() or c.is_digit() or c is '-' | '_' | '.')

// The registrar's name for a term, a course, a program or a requirement. It goes in paths.
pub type Code = Text
  where is_code(it), "must be 1 to 40 letters, digits, dots, dashes or underscores"

fn is_code(text: Str) -> Bool {
  1 <= text.size <= 40 and text[0] != '.' and text.bytes.all(byte => code_bytes.has(byte))
}

pub type Title = Text where 1 <= it.char_count() <= 200

// A catalog is known by its year.
pub type Year = Int where 1900 <= it <= 2999

// A list's `after` and `limit`.
pub type Paging = owned.Wanted<100>

// For a route whose path says it all. It takes no body, or `{}`. One that says more, such as a
// grade or an expiry, is refused and not ignored.
pub type NoBody {}

data NoFields is Json {}

pub NoBody is Input {
  source = :body

  fn read(request: http.Request, name: Str) -> NoBody {
    sent = request.any_sent()
    if not sent.body().is_empty() { _ = sent.read<NoFields>(name) }
    NoBody {}
  }
}
