// The query strings that several routes take.
import server/http

pub type PageSize = Int where 1 <= it <= 200

// `from` is the `next` of the page before.
pub data WhichPage is http.Query { from: Text = "", limit: PageSize = 50 }

// Without a revision, a route shows the latest.
pub data WhichRevision is http.Query { revision: Int? = none }
