// How alike two words are, as Mexican Spanish spells and says them.
import text_search
import unicode

// Splits a name into words, in lower case and without accents or punctuation. A raised letter is
// read as a plain one, so Mª is Ma.
pub fn words(text: Str) -> List<Text> {
  var found = List<Text>(), word = ""
  for c in text_search.fold(unicode.nfkc(text)).chars {
    if unicode.is_letter(c) { word.push_char(c) } else { found.push(replace(edit word, "")) }
  }

  found.push(word)
  found.filter(each => not each.is_empty())
}

// These are applied in order. A capital C holds the place of "ch", which is a sound of its own.
const respellings: List<(Text, Text)> = [
  ("ch", "C"),
  ("h", ""),
  ("ll", "i"),
  ("y", "i"),
  ("ce", "se"),
  ("ci", "si"),
  ("z", "s"),
  ("c", "k"),
  ("qu", "k"),
  ("ge", "je"),
  ("gi", "ji"),
  ("gue", "ge"),
  ("gui", "gi"),
  ("v", "b"),
]

// Returns a key that's the same for words that are said alike, such as "vazquez" and "basques".
// A doubled vowel is kept, since it's all that tells Renée from René.
pub fn sound(word: Str) -> List<Char> {
  var respelled = copy word
  for (written, said) in respellings { respelled = respelled.replace(written, said) }

  var key = List<Char>()
  for c in respelled.chars {
    if c is 'a' | 'e' | 'i' | 'o' | 'u' or key.last() != c { key.push(c) }
  }

  key
}

// Counts the slips that turn one word into the other. A slip adds, drops or changes a letter, or
// swaps two that are side by side.
pub fn slips(a: [Char], b: [Char]) -> Int {
  // costs[i][j] is the count for the first i letters of a and the first j of b.
  var costs = List.filled_by(a.size + 1, i => List.filled_by(b.size + 1, j => max(i, j)))
  for i in 1..=a.size {
    for j in 1..=b.size {
      changed = costs[i - 1][j - 1] + (if a[i - 1] == b[j - 1] { 0 } else { 1 })
      var least = min(changed, min(costs[i - 1][j], costs[i][j - 1]) + 1)
      if i > 1 and j > 1 and a[i - 1] == b[j - 2] and a[i - 2] == b[j - 1] {
        least = min(least, costs[i - 2][j - 2] + 1)
      }

      costs[i][j] = least
    }
  }

  costs[a.size][b.size]
}
