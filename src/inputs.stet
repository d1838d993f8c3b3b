// What several routes read from a request.
import unicode
import server/owned

// Postgres can't store a NUL, and its refusal wouldn't say which field had one.
pub type Storable = Text where not it.has('\0'), "can't have a NUL character"

pub type Name = Storable
  where it.char_count() <= 100 and not unicode.trim(it).is_empty(),
    "must have 1 to 100 characters, and not be blank"

pub const max_page_size = 100

// A list's `after` and `limit`, from the query string.
pub type Paging = owned.Wanted<max_page_size>
