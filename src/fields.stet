// The ranges of what clients send, for the fields that several routes share.
import error
import server/owned

pub type Name = Text where 1 <= it.char_count() <= 100

pub fn name_taken() -> error.Error { error.conflict("That name is taken.", code: "name_taken") }

// Reads a list's `after` and `limit` from the query string.
pub type Paging = owned.Wanted<100>
