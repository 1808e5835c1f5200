// How a caller asks for a page of a list. Each list's reply has `next`, which is the `from` of the
// following page, or null on the last.
import server/http

type PageSize = Int where 1 <= it <= 1_000
pub data Wanted is http.Query { from: Text = "", limit: PageSize = 100 }
