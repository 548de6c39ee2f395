// A table's Query, from the five parts of it that its screen keeps in the address.
import extra/data_table { Query }

// A screen calls this twice. An awaited call's arguments can use only the screen's parameters, so
// that call can't be passed the live value that the table uses.
pub fn query_of(search: Str, filter: Str, sort: Str, page: Int, page_size: Int) -> Query {
  Query { search, filter, sort, page, page_size }
}
