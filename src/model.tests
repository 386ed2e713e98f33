// Takes generated steps on the server and on a plain list of words, which is written from NOTES.md.
// After each step, both have to agree on whether it was allowed, and on what everyone is shown.
import calls { Edit, Seen }
import server/scenarios { kill, start }
import ../share/moves { Judged, Placement }
import ./forms
import ./languages
import ./main { play }
import ./progress { SpeakerProgress }
import ./results
import ./scenes { Islander, Survey, moving, start_survey }
import ./side_list
import ./words { OwnWord, WordDetails }

type Language = tongan | samoan | maori
type Meaning = water | hand | fire
type Spelling = vai | wai | lima | afi

table Person | language: Language {
  ana        | :tongan
  bo         | :tongan
  sina       | :samoan
  hemi       | :maori
}

// Chooses among the words that there are.
type Pick = Int where 0 <= it <= 23
type Picks = List<Pick> where it.size <= 2

type Step =
  | give(Person, Meaning, Spelling, is_shared: Bool)
  | change(Pick, Change)
  | move(Pick, Target, others: Picks)
  | accept_all(Meaning)
  | match_v_and_w(Bool)
  | withdraw_all(Person)
  | set_removed(Person, Bool)
  | set_aside(Meaning, Bool)
  | restart

type Change = share | withdraw | delete | respell(Spelling)
type Target = ungrouped | borrowed | new_group | beside(Pick)
type Steps = List<Step> where it.size <= 12

// ## The model

data Word {
  person: Person,
  meaning: Meaning,
  spelling: Spelling,
  is_shared: Bool,
  group: Int? = none,
  is_borrowed: Bool = false,
}

fn Word.waits(self) -> Bool { @group is none and not @is_borrowed }

data Model {
  words: List<Word> = [],
  removed: Set<Person> = Set(),
  set_aside: Set<Meaning> = Set(),
  groups_made: Int = 0,
  v_matches_w: Bool = false,
}

// Returns whether the step is allowed.
fn Model.step(edit self, step: Step) -> Bool {
  match step {
    :give(person, meaning, spelling, is_shared) => {
      word = Word { person, meaning, spelling, is_shared }
      if not @may_share(word) or @has_given(word) { return false }
      @words.push(word)
    }
    :change(pick, change) => return @change(pick % @words.size, change)
    :move(pick, target, others) => return @move(positions(pick, others, @words), target)
    :accept_all(meaning) => for (chosen, target) in @suggestions(meaning) {
      if not @move(chosen, target) { return false }
    }
    :match_v_and_w(is_on) => @v_matches_w = is_on
    :withdraw_all(person) => for edit word in @words {
      if word.person == person {
        word = Word { ..word, is_shared: false, group: none, is_borrowed: false }
      }
    }
    :set_removed(person, true) => _ = @removed.add(person)
    :set_removed(person, false) => _ = @removed.swap_remove(person)
    :set_aside(meaning, true) => _ = @set_aside.add(meaning)
    :set_aside(meaning, false) => _ = @set_aside.swap_remove(meaning)
    :restart => {}
  }

  true
}

fn Model.change(edit self, at: Int, change: Change) -> Bool {
  word = copy @words[at]
  match change {
    :share => {
      if not word.is_shared and not @may_share(word) { return false }
      @words[at].is_shared = true
    }
    :withdraw => @words[at] = Word { ..word, is_shared: false, group: none, is_borrowed: false }
    :delete => _ = @words.remove(at)
    :respell(_) if word.is_shared and @removed.has(word.person) => return false
    :respell(spelling) => if spelling != word.spelling {
      if @has_given(Word { ..word, spelling }) { return false }
      @words[at] = Word { ..word, spelling, group: none, is_borrowed: false }
    }
  }

  true
}

// A word's position, and those of some others for its meaning.
fn positions(pick: Pick, others: [Pick], words: [Word]) -> List<Int> {
  first: Int = pick % words.size
  fellows = List
    .filled_by(words.size, at => Int(at))
    .filter(at => words[at].meaning == words[first].meaning)
  Set.of([first] + others.map(other => fellows[other % fellows.size])).keys()
}

fn Model.move(edit self, chosen: [Int], target: Target) -> Bool {
  meaning = @words[chosen[0]].meaning
  on_board = @usable(meaning)
  if chosen.any(at => not on_board.has(@words[at])) { return false }
  var group: Int? = none
  match target {
    :ungrouped | :borrowed => {}
    :new_group => {
      @groups_made += 1
      group = @groups_made
    }
    :beside(pick) => {
      other = @words[pick % @words.size]
      if not on_board.has(other) or other.group is none { return false }
      group = other.group
    }
  }

  for at in chosen {
    @words[at] = Word { ..@words[at], group, is_borrowed: target is :borrowed }
  }

  for edit other in @words {
    if other.meaning == meaning and @removed.has(other.person) { other.group = none }
  }

  true
}

fn Model.are_alike(self, a: Word, b: Word) -> Bool {
  a.spelling == b.spelling
    or (@v_matches_w and a.spelling is :vai | :wai and b.spelling is :vai | :wai)
}

// The positions of the words in each suggestion, and where they'd go.
fn Model.suggestions(self, meaning: Meaning) -> List<(List<Int>, Target)> {
  on_board =
    List.filled_by(@words.size, at => Int(at)).filter(at => @usable(meaning).has(@words[at]))
  on_board.filter_map(first => {
    alike = on_board.filter(at => @are_alike(@words[first], @words[at]))
    waiting = alike.filter(at => @words[at].waits())
    grouped = alike.filter(at => @words[at].group is not none)
    group_count = Set.of(grouped.map(at => @words[at].group)).size
    if waiting.first() != first or alike.any(at => @words[at].is_borrowed) or group_count > 1 {
      return none
    }

    if group_count == 1 { return some((waiting, Target.beside(grouped[0]))) }
    if waiting.size >= 2 { some((waiting, Target.new_group)) } else { none }
  })
}

fn Model.may_share(self, word: Word) -> Bool {
  not @removed.has(word.person) and not @set_aside.has(word.meaning)
}

fn Model.has_given(self, word: Word) -> Bool {
  @words.any(
    it => (it.person, it.meaning, it.spelling) == (word.person, word.meaning, word.spelling)
  )
}

fn Model.is_usable(self, word: Word) -> Bool { word.is_shared and not @removed.has(word.person) }

fn Model.asked(self) -> List<Meaning> { Meaning.all.filter(it => not @set_aside.has(it)) }

fn Model.usable(self, meaning: Meaning) -> List<Word> {
  @words.filter(word => word.meaning == meaning and @is_usable(word))
}

fn Model.usable_in(self, meaning: Meaning, language: Language) -> List<Word> {
  @usable(meaning).filter(word => word.person.language == language)
}

fn Model.groups(self, meaning: Meaning, language: Language) -> List<Int> {
  @usable_in(meaning, language).filter_map(word => word.group)
}

fn Model.gain(self, meaning: Meaning, language: Language) -> Int {
  if not @groups(meaning, language).is_empty() { return 0 }
  Language.all.count(other => not @groups(meaning, other).is_empty())
}

// The order of a form, for the meanings that are blank.
fn Model.most_useful_first(self, blank: [Meaning], language: Language) -> List<Meaning> {
  blank.sorted_by(
    meaning => (
      -@gain(meaning, language),
      @usable_in(meaning, language).size > 0,
      -Language.all.count(other => @usable_in(meaning, other).size > 0),
      Int(meaning),
    )
  )
}

// ## The server

// `islanders` is in the order of Person.
data Real { survey: Survey, islanders: List<Islander> }

fn Real.speaker(self, person: Person) -> read Islander { @islanders[Int(person)] }

fn Real.own(self, word: Word) -> OwnWord {
  speaker = @speaker(word.person)
  answers = speaker.client.send(Server.forms.own_words(speaker.language_id)).answers
  answers.first_where(it => {
    it.asked_as == word.meaning.name and it.word.details.spelling == word.spelling.name
  })?.word else panic("the server has lost a word")
}

// A generated step may name a word that Lena can't see, which is taken to be waiting.
fn Real.judged(self, word: Word) -> Judged {
  (id, spelling) = (copy @own(word).id, word.spelling.name)
  seen = @survey.seen(word.meaning.name, [spelling])
  seen.first_where(it => it.id == id) else Judged { id, spelling, group: none, is_borrowed: false }
}

// `words` is the model's, from before the step.
fn Real.step(self, step: Step, words: [Word]) {
  match step {
    :give(person, meaning, spelling, is_shared) =>
      @speaker(person).give(meaning.name, spelling.name, is_shared: is_shared)
    :change(pick, change) => @change(words[pick % words.size], change)
    :move(pick, target, others) => @move(positions(pick, others, words), target, words)
    :accept_all(meaning) => @survey.accept_suggestions(meaning.name)
    :match_v_and_w(is_on) => @survey.set_matches(if is_on { "v w" } else { "" })
    :withdraw_all(person) => @speaker(person).withdraw_all()
    :set_removed(person, is_removed) =>
      @survey.set_removed(person.name, person.language.name, is_removed)
    :set_aside(meaning, is_set_aside) => @survey.set_aside(meaning.name, is_set_aside)
    :restart => {
      kill()
      start([])
    }
  }
}

fn Real.change(self, word: Word, change: Change) {
  Islander { client, language_id, .. } = @speaker(word.person)
  own = @own(word)
  match change {
    :share => client.send(Server.words.share(language_id, Seen.of(own)))
    :withdraw => client.send(Server.words.withdraw(language_id, own.id))
    :delete => client.send(Server.words.delete(language_id, Seen.of(own)))
    :respell(spelling) => {
      typed = Edit.of(own.details, WordDetails { spelling: spelling.name })
      _ = client.send(Server.words.update(language_id, own.id, Seen.of(own.is_shared), typed))
    }
  }
}

fn Real.move(self, chosen: [Int], target: Target, words: [Word]) {
  placement: Placement = match target {
    :ungrouped => :ungrouped
    :borrowed => :borrowed
    :new_group => :new_group
    :beside(pick) => :beside(@judged(words[pick % words.size]))
  }

  moves = moving(chosen.map(at => @judged(words[at])), placement)
  @survey.place(words[chosen[0]].meaning.name, moves)
}

// ## Comparing them

fn Real.expect_forms(self, model: Model) {
  for person in Person.all {
    Islander { client, language_id, .. } = @speaker(person)
    given = model.words.filter(word => word.person == person)
    answers = client.send(Server.forms.own_words(language_id)).answers
    expect answers
        .map(it => "{it.asked_as} {it.word.details.spelling} {it.word.is_shared}")
        .sorted()
      == given.map(it => "{it.meaning.name} {it.spelling.name} {it.is_shared}").sorted()

    blank = model.asked().filter(meaning => {
      not model.removed.has(person) and not given.any(word => word.meaning == meaning)
    })

    expect client.send(Server.forms.blanks_left(language_id))
        .map(it => "{it.gloss} {it.partners.size}")
      == model.most_useful_first(blank, person.language)
        .map(it => "{it.name} {model.gain(it, person.language)}")
  }
}

// The groups' numbers are the server's to choose, so this compares which words are together.
fn Real.expect_boards(self, model: Model) {
  for meaning in Meaning.all {
    shown = @survey.board(meaning.name)
      .map(it => ("{it.speaker} {it.judged.spelling} {it.judged.is_borrowed}", it.judged.group))
    usable = model.usable(meaning)
      .map(it => ("{it.person.name} {it.spelling.name} {it.is_borrowed}", it.group))
    expect with_relatives(shown) == with_relatives(usable)
  }

  expect @survey.lena.send(Server.side_list.all(@survey.id))
      .map(it => "{it.gloss} {it.words} {it.waiting}")
    == model.asked().map(it => {
      "{it.name} {model.usable(it).size} {model.usable(it).count(word => word.waits())}"
    })
}

fn Real.expect_suggestions(self, model: Model) {
  for meaning in Meaning.all {
    expected = model.suggestions(meaning).map(((chosen, target)) => {
      group = if target is :beside(at) { @judged(model.words[at]).group } else { none }
      (chosen.map(at => @own(model.words[at]).id).sorted(), group else 0)
    })

    shown = @survey.suggestions(meaning.name).map(move => {
      group = if move.placement is :beside(reason) { reason.group } else { none }
      (move.words.map(word => word.id).sorted(), group else 0)
    })

    expect shown.sorted() == expected.sorted()
  }

  expect @survey.lena.send(Server.side_list.all(@survey.id)).map(it => it.suggestions)
    == model.asked().map(it => Int(model.suggestions(it).size))
}

fn with_relatives(words: [(Text, Int?)]) -> List<Text> {
  words
    .map(((name, group)) => {
      relatives = words.filter(it => group is not none and it.1 == group).map(it => it.0)
      "{name}: {relatives.sorted().join(", ")}"
    })
    .sorted()
}

fn Real.expect_scores(self, model: Model) {
  overview = @survey.lena.send(Server.results.overview(@survey.id))
  counted = model.asked().flat_map(meaning => model.usable(meaning))
  expect (overview.meanings, overview.words) == (model.asked().size, counted.size)
  expect overview.waiting == counted.count(word => word.waits())
  expect overview.borrowed == counted.count(word => word.is_borrowed)

  pairs: [(Language, Language)] = [(:tongan, :samoan), (:tongan, :maori), (:samoan, :maori)]
  expect overview.pairs.size == pairs.size
  for i, (first, second) in pairs {
    pair = overview.pairs[i]
    groups = model.asked().map(it => (model.groups(it, first), model.groups(it, second)))
    expect pair.first.name == first.name and pair.second.name == second.name
    expect pair.score.compared == groups.count(((a, b)) => a.size > 0 and b.size > 0)
    expect pair.score.related == groups.count(((a, b)) => a.any(group => b.has(group)))

    lines = @survey.lena.send(Server.results.pair(@survey.id, pair.first.id, pair.second.id)).lines
    expect lines.map(
      it => (
        it.gloss,
        Set.of(it.first.map(word => "{word.spelling} {word.is_borrowed}")),
        Set.of(it.second.map(word => "{word.spelling} {word.is_borrowed}")),
      )
    )
      == model.asked()
        .map(it => (Text(it.name), model.spellings(it, first), model.spellings(it, second)))
        .filter(it => it.1.size + it.2.size > 0)
  }
}

fn Model.spellings(self, meaning: Meaning, language: Language) -> Set<Text> {
  Set.of(@usable_in(meaning, language).map(word => "{word.spelling.name} {word.is_borrowed}"))
}

fn Real.expect_gaps(self, model: Model) {
  var gaps = List<Text>()
  for language in Language.all {
    for meaning in model.asked() {
      gain = model.gain(meaning, language)
      if gain > 0 and model.usable_in(meaning, language).is_empty() {
        gaps.push("{gain} {language.name} {meaning.name}")
      }
    }
  }

  shown = @survey.lena.send(Server.results.widest_gaps(@survey.id))
  expect shown.map(it => "{it.gain} {it.language} {it.gloss}").sorted() == gaps.sorted()
  expect shown == shown.sorted_by(gap => -gap.gain)
}

fn Real.expect_progress(self, model: Model) {
  listed = @survey.lena.send(Server.languages.all(@survey.id)).flat_map(it => copy it.speakers)
  expect listed.map(it => it.name) == Person.all.map(it => Text(it.name))
  for person in Person.all {
    speaker = listed[Int(person)]
    asked = if model.removed.has(person) { [] } else { model.asked() }
    left = asked.filter(meaning => not model.usable(meaning).any(word => word.person == person))
    counts = SpeakerProgress { answered: asked.size - left.size, asked: asked.size }
    expect speaker.progress == if asked.is_empty() { none } else { some(counts) }

    asking = Server.progress.still_to_answer(@speaker(person).language_id, speaker.id)
    expect @survey.lena.send(asking).map(it => it.gloss) == left.map(it => Text(it.name))
  }
}

// So that even a few generated steps have synonyms, groups, loans, suggestions and unshared words
// to disturb.
const opening: List<Step> = [
  :give(:ana, :water, :vai, true), :give(:sina, :water, :vai, true), :give(:bo, :water, :afi, true),
  :give(:hemi, :hand, :lima, true), :give(:sina, :hand, :lima, true),
  :give(:ana, :hand, :lima, false), :give(:hemi, :fire, :afi, true), :move(0, :new_group, []),
  :move(1, :beside(0), []), :move(2, :new_group, []), :move(3, :new_group, []),
  :move(4, :new_group, []), :give(:hemi, :water, :lima, true), :move(7, :borrowed, []),
  :give(:hemi, :water, :wai, true), :give(:bo, :fire, :afi, true), :match_v_and_w(true),
]

test "the server agrees with a plain list of words" (steps: Steps) with scenarios {
  set_time_limit(2m)
  play(() => {
    survey = start_survey(Meaning.all.map(it => it.name).join("\n"))
    real = Real {
      survey,
      islanders: Person.all.map(it => survey.invite(it.name, it.language.name)),
    }

    var model = Model {}
    for i, step in opening + steps {
      if step is :change(_, _) | :move(_, _, _) and model.words.is_empty() { continue }
      is_accepted = not (real.step(step, model.words) fails _)
      expect is_accepted == model.step(step)
      if i < opening.size - 1 { continue }
      real.expect_forms(model)
      real.expect_boards(model)
      real.expect_suggestions(model)
      real.expect_scores(model)
      real.expect_gaps(model)
      real.expect_progress(model)
    }
  })
}
