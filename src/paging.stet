// The query of a list that comes in pages.

import server/http

type PageSize = Int where 1 <= it <= 200

// `from` is the previous page's `next`.
pub data Paging is http.Query { from: Text = "", limit: PageSize = 50 }
