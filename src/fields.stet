// The ranges of what clients send, for the fields that several routes share.
import error
import json { Json }
import server/http
import server/owned

pub type Name = Text where 1 <= it.char_count() <= 100

pub fn name_taken() -> error.Error { error.conflict("That name is taken.", code: "name_taken") }

// The body of a write that takes no fields, which is empty or `{}`. A handler that has no parameter
// for its body would ignore it, and so do something other than what was asked.
pub type NoFields {}

data EmptyObject is Json {}

pub NoFields is http.Input {
  source = :body
  fn read(request: http.Request, _name: Str) -> NoFields {
    sent = request.any_sent()
    if not sent.body().is_empty() { _ = sent.read<EmptyObject>() }
    NoFields {}
  }
}

// Reads a list's `after` and `limit` from the query string.
pub type Paging = owned.Wanted<100>
