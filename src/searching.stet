// Searching a table by what someone typed.
import text_search
import extra/data_table { Query }

// Anyone can send a search, and each of its words is looked for in every row.
const max_words = 10

// This has room for the longest title or description of a build.
pub const max_query_bytes = 1_000

pub fn words_of(query: Query) -> List<Text> {
  var words = query.search_words()
  words.truncate(max_words)
  words
}

pub fn has_all(text: Str, words: [Text]) -> Bool {
  words.all(word => text_search.contains(text, word))
}

expect has_all("Éclair Racer Japan", words_of(Query { search: "japan ECLAIR" }))
expect not has_all("Éclair Racer Japan", words_of(Query { search: "usa eclair" }))
expect words_of(Query { search: "a ".repeat(1_000) }).size <= 10
expect words_of(Query { search: "a b c d e f g h i j k" }).join("") == "abcdefghij"
