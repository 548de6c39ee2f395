// Reads a table's search, filter and sort. Query's own methods take time that grows with the square
// of a text's length, and each word is then looked for in every row. So these read only its start.
import extra/data_table { Query, Sort }

// That's a whole name and a whole place, and more than any filter or sort that the page sends.
const most_characters = 200

pub fn search_words(typed: Str) -> List<Text> {
  Query { search: typed.first_chars(most_characters) }.search_words()
}

pub fn filter_values(query: Query, field: Str) -> List<Text> {
  Query { filter: query.filter.first_chars(most_characters) }.filter_values(field)
}

pub fn order(query: Query, default_sort: Str) -> Sort {
  Query { sort: query.sort.first_chars(most_characters) }.order(default_sort)
}
