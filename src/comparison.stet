// The arithmetic of comparing languages, on plain values. Each `spec fn` puts a rule of the brief
// as directly as it can, and the code is proved to agree with it.

// A shared word, as far as a comparison needs it. `language` is a position in the list's languages.
pub data Item { language: Int, group: Int? }

// All the shared words for one meaning.
pub type Row = List<Item>

pub type Verdict = related | unrelated | not_compared

// How many meanings two languages are compared on, and for how many of those their words are
// related.
pub data Score { compared: Int, related: Int }

pub spec fn has_grouped_word(row: [Item], language: Int) -> Bool {
  any item in row { item.language == language and item.group is not none }
}

pub spec fn is_compared(row: [Item], first: Int, second: Int) -> Bool {
  has_grouped_word(row, first) and has_grouped_word(row, second)
}

pub spec fn is_related(row: [Item], first: Int, second: Int) -> Bool {
  any a in row {
    any b in row {
      a.language == first and b.language == second and a.group is not none and a.group == b.group
    }
  }
}

pub spec fn is_new_partner(row: [Item], language: Int, other: Int) -> Bool {
  has_grouped_word(row, other) and not is_compared(row, language, other)
}

// The groups that a language's words for one meaning are in.
fn groups_of(row: [Item], language: Int) -> List<Int> {
  claim result.is_empty() == not has_grouped_word(row, language)

  row.filter_map(item => if item.language == language { item.group } else { none })
}

pub fn verdict(row: [Item], first: Int, second: Int) -> Verdict {
  claim (result != :not_compared) == is_compared(row, first, second)
  claim (result == :related) == is_related(row, first, second)

  (ours, theirs) = (groups_of(row, first), groups_of(row, second))
  if ours.is_empty() or theirs.is_empty() { return :not_compared }
  if ours.any(group => theirs.has(group)) { :related } else { :unrelated }
}

pub fn score(rows: [Row], first: Int, second: Int) -> Score {
  claim result.compared == rows.count(row => is_compared(row, first, second))
  claim result.related == rows.count(row => is_related(row, first, second))

  // No number of synonyms can take a pair over 100%, or count more meanings than the list has.
  claim 0 <= result.related <= result.compared <= rows.size

  var total = Score { compared: 0, related: 0 }
  for row in rows {
    found = verdict(row, first, second)
    if found != :not_compared { total.compared += 1 }
    if found == :related { total.related += 1 }
  }

  total
}

// The languages that `language` would newly be compared with on this meaning, if it had a shared,
// grouped word for it.
pub fn new_partners(row: [Item], language: Int, language_count: Size) -> List<Int> {
  claim every other: Int {
    result.has(other) == (0 <= other < language_count and is_new_partner(row, language, other))
  }

  claim every i in 1..result.size { result[i - 1] < result[i] }
  claim result.size
    == range_list(0, language_count).count(other => is_new_partner(row, language, other))

  var partners = List<Int>()
  if not groups_of(row, language).is_empty() { return partners }
  for other in 0..language_count {
    if not groups_of(row, other).is_empty() { partners.push(other) }
  }

  partners
}
