// Inputs that several routes share.
import time
import unicode
import server/http
import server/owned
import ./access { ParishId }

// A name, a title or an address.
pub type Name = Text
  where it.char_count() <= 200 and not unicode.trim(it).is_empty(), "must be 1 to 200 characters"

// One that can be billed.
pub type Month = time.YearMonth where 2000 <= it.year <= 2999, "must be from 2000-01 to 2999-12"

// Reads a list's `after` and `limit` from the query string.
pub type Paging = owned.Wanted<100>

// Narrows a list to one parish.
pub data InParish { parish_id: ParishId? = none }
pub InParish is http.Query
