// Reading a table's query: its search box, its filters and its sort order. Anyone can send one.
import text_search
import extra/data_table { Query, Sort }

// Each word of a search is looked for in every row.
const max_words = 10

// This has room for the longest title or description of a build.
pub const max_query_bytes = 1_000

pub fn words_of(query: Query) -> List<Text> {
  var words = Query { search: query.search.first_bytes(max_query_bytes) }.search_words()
  words.truncate(max_words)
  words
}

pub fn checked_values(query: Query, field: Str) -> Set<Text> {
  Set.of(Query { filter: query.filter.first_bytes(max_query_bytes) }.filter_values(field))
}

pub fn order_of(query: Query, default_sort: Str) -> Sort {
  Query { sort: query.sort.first_bytes(max_query_bytes) }.order(default_sort)
}

pub fn has_all(text: Str, words: [Text]) -> Bool {
  words.all(word => text_search.contains(text, word))
}

expect has_all("Éclair Racer Japan", words_of(Query { search: "japan ECLAIR" }))
expect not has_all("Éclair Racer Japan", words_of(Query { search: "usa eclair" }))
expect words_of(Query { search: "a ".repeat(1_000) }).size <= 10
expect words_of(Query { search: "a b c d e f g h i j k" }).join("") == "abcdefghij"
expect words_of(Query { search: "🎮".repeat(200) }) == ["🎮".repeat(200)]
