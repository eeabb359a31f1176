// How alike two words are, as Mexican Spanish spells and says them.
import text_search
import unicode

// ## Words

// Splits a name into words, in lower case and without accents or punctuation. A raised letter is
// read as a plain one, so Mª is Ma.
pub fn words(text: Str) -> List<Text> { split(plain(text)) }

// The same, but each letter stays one letter, where `words` would make ß into ss, or æ into ae.
pub fn written_words(text: Str) -> List<Text> {
  letters = text.chars.map(c => {
    folded = plain("{c}")
    if folded.char_count() > 1 { unicode.lower("{c}") } else { folded }
  })

  split(letters.join(""))
}

fn plain(text: Str) -> Text { text_search.fold(unicode.nfkc(text)) }

fn split(text: Str) -> List<Text> {
  var found = List<Text>(), word = ""
  for c in text.chars {
    if unicode.is_letter(c) { word.push_char(c) } else { found.push(replace(edit word, "")) }
  }

  found.push(word)
  found.filter(each => not each.is_empty())
}

// ## Sounds

// In a rough sound, "sh" counts as "s" and "ph" as "p". Those are near enough for two words to
// resemble each other, though not to be one.
pub type Precision = exact | rough

// Returns a key that's the same for words that are said alike, such as "vazquez" and "basques".
pub fn sound(word: Str, precision: Precision = :exact) -> List<Char> {
  match precision {
    :exact => undoubled(respelled(with_heard_h(word)))
    :rough => undoubled(respelled(word))
  }
}

// "sh" and "ph" are sounds of their own. Their h becomes a capital, so it isn't dropped as silent.
fn with_heard_h(word: Str) -> Text { word.replace("sh", "sH").replace("ph", "pH") }

// A "ph" may also stand for an "f". So Stephanie resembles Estefani, as Joseph resembles Josep.
pub type Reading = as_written | ph_as_f

pub fn Reading.apply(self, word: Str) -> Text {
  match self {
    :as_written => word
    :ph_as_f => word.replace("ph", "f")
  }
}

// Returns each different way to read the word. Most have only one.
pub fn readings(word: Str) -> List<Text> {
  if word.contains("ph") { Reading.all.map(reading => reading.apply(word)) } else { [word] }
}

// These are applied in order. "ch" is a sound of its own, so a capital C holds its place.
const respellings: List<(Text, Text)> = [
  ("ch", "C"),
  ("h", ""),
  ("ll", "i"),
  ("y", "i"),
  ("ce", "se"),
  ("ci", "si"),
  ("z", "s"),
  ("c", "k"),
  ("qu", "k"),
  ("ge", "je"),
  ("gi", "ji"),
  ("gue", "ge"),
  ("gui", "gi"),
  ("v", "b"),
]

fn respelled(word: Str) -> Text {
  var text = copy word
  for (written, said) in respellings { text = text.replace(written, said) }
  text
}

// A doubled vowel is heard twice, since it's all that tells Renée from René.
fn is_doubled_consonant(previous: Char?, c: Char) -> Bool {
  previous == c and c is not 'a' | 'e' | 'i' | 'o' | 'u'
}

fn undoubled(text: Str) -> List<Char> {
  var key = List<Char>()
  for c in text.chars {
    if not is_doubled_consonant(key.last(), c) { key.push(c) }
  }

  key
}

// Whether `whole` has the sounds of these words in turn, and no others. Two words can't share a
// letter, so "cruz" and "salas" make "cruzsalas" but not "cruzalas".
pub fn is_said_as(whole: Str, parts: [Text]) -> Bool {
  wanted = parts.flat_map(part => sound(part))
  var heard = List<Char>()
  for c in respelled(with_heard_h(whole)).chars {
    if wanted.get(heard.size) == c or not is_doubled_consonant(heard.last(), c) { heard.push(c) }
  }

  heard == wanted
}

// ## Slips

// Counts the slips that turn one word into the other. A slip adds, drops or changes a letter, or
// swaps two that are side by side.
pub fn slips(a: [Char], b: [Char]) -> Int {
  // costs[i][j] is the count for the first i letters of a and the first j of b.
  var costs = List.filled_by(a.size + 1, i => List.filled_by(b.size + 1, j => max(i, j)))
  for i in 1..=a.size {
    for j in 1..=b.size {
      changed = costs[i - 1][j - 1] + (if a[i - 1] == b[j - 1] { 0 } else { 1 })
      var least = min(changed, min(costs[i - 1][j], costs[i][j - 1]) + 1)
      if i > 1 and j > 1 and a[i - 1] == b[j - 2] and a[i - 2] == b[j - 1] {
        least = min(least, costs[i - 2][j - 2] + 1)
      }

      costs[i][j] = least
    }
  }

  costs[a.size][b.size]
}
