// What every route that returns a list has in common.
import server/owned

// A list's `after` and `limit`, from the query string.
pub type Paging = owned.Wanted<100>
