// What to ask a speaker next.
import ./comparison
import ./evidence { Entry, Evidence, NamedLanguage }
import ./state { Gloss }

pub data Blank {
  key meaning_id: Text,
  gloss: Gloss,
  hint: Text,
  partners: List<Text>,        // A word here would add one comparison with each of these languages.
  is_given: Bool,              // Another speaker of this language has shared a word for it.
  languages_with_words: Size,  // This counts those whose words aren't grouped yet too.
}

// The meanings that aren't among `answered`, for a speaker of the language at this position.
pub fn for_language(found: Evidence, language: Int, answered: Set<Text>) -> List<Blank> {
  claim is_permutation(
    result.map(blank => blank.meaning_id),
    found.entries.map(entry => entry.id).filter(id => not answered.has(id)),
  )

  claim every blank in result {
    any entry in found.entries {
      blank.meaning_id == entry.id
        and blank.gloss == entry.meaning.gloss
        and blank.partners.size == entry.gain(language, found.languages.size)
    }
  }

  claim every i in 1..result.size { result[i - 1].partners.size >= result[i].partners.size }

  blanks = found.entries.filter_map(entry => {
    if answered.has(entry.id) { none } else { some(Blank(entry, language, found.languages)) }
  })

  prove blanks.map(blank => blank.meaning_id)
    == found.entries.map(entry => entry.id).filter(id => not answered.has(id))
  most_useful_first(blanks)
}

fn Blank.new(entry: Entry, language: Int, languages: [NamedLanguage]) -> Blank {
  Blank {
    meaning_id: entry.id,
    gloss: entry.meaning.gloss,
    hint: entry.meaning.hint,
    partners: comparison.new_partners(entry.row, language, languages.size)
      .map(other => languages[other].name),
    is_given: entry.row.any(item => item.language == language),
    languages_with_words: Set.of(entry.row.map(item => item.language)).size,
  }
}

// Of blanks that add equally many comparisons now, those that may add more later come first.
fn most_useful_first(blanks: [Blank]) -> List<Blank> {
  claim is_permutation(result, blanks)
  claim every i in 1..result.size { result[i - 1].partners.size >= result[i].partners.size }

  blanks.sorted_by(blank => (-blank.partners.size, blank.is_given, -blank.languages_with_words))
}
