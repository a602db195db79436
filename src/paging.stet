// Which page of a list a client wants.
import server/http

pub type PageSize = Int where 1 <= it <= 200

// `from` is the last page's `next`.
pub data PageWanted { from: Text = "", limit: PageSize = 50 }
pub PageWanted is http.Query
