// What the scenes of every feature start from.
import calls { Edit, Seen }
import test_tabs { BrowserTab, css }
import server/scenarios { TestClient }
import ../share/moves { Judged, Move, Placement, Sight }
import ./account { joined }
import ./boards { BoardWord }
import ./example
import ./forms
import ./groups
import ./invitations
import ./languages { LanguageDetails, ListedLanguage }
import ./lists { ListDetails }
import ./matches { MatchDetails }
import ./meanings { MeaningDetails }
import ./results
import ./words { OwnWord, Question, WordDetails }

// ## Lists and meanings

// A list, and Lena, its linguist.
pub data Survey { lena: TestClient, id: Text }

pub fn start_survey(lines: Str = "water\nhand\nfire") -> Survey {
  lena = joined("lena")
  id = lena.send(Server.lists.start(ListDetails { title: "Outliers" }))
  if not lines.is_empty() { _ = lena.send(Server.meanings.add(id, lines)) }
  Survey { lena, id }
}

pub fn load_example() -> Survey {
  lena = joined("lena")
  id = lena.send(Server.example.load())
  Survey { lena, id }
}

// Opens one of the list's screens as Lena.
pub fn Survey.open(self, section: Str) -> BrowserTab { @lena.open_tab("/lists/{@id}/{section}") }

pub fn Survey.open_board(self, gloss: Str) -> BrowserTab { @open("groups/{@meaning_id(gloss)}") }

pub fn Survey.meaning_id(self, gloss: Str) -> Text {
  listed = @lena.send(Server.meanings.all(@id))
  listed.first_where(meaning => meaning.gloss == gloss)?.id else panic("no such meaning")
}

// Returns how many meanings the lines added.
pub fn Survey.add_meanings(self, lines: Str) -> Int { @lena.send(Server.meanings.add(@id, lines)) }

// This is for a meaning that has no hint yet.
pub fn Survey.reword(self, old_gloss: Str, gloss: Str, hint: Str = "") {
  change = Edit.of(MeaningDetails { gloss: old_gloss }, MeaningDetails { gloss, hint })
  _ = @lena.send(Server.meanings.update(@meaning_id(old_gloss), change))
}

pub fn Survey.set_aside(self, gloss: Str, is_set_aside: Bool) {
  @lena.send(Server.meanings.set_aside(@meaning_id(gloss), is_set_aside))
}

pub fn Survey.matches(self) -> Text { @lena.send(Server.matches.all(@id)).lines }

pub fn Survey.set_matches(self, lines: Str) {
  change = Edit.of(MatchDetails { lines: @matches() }, MatchDetails { lines })
  _ = @lena.send(Server.matches.update(@id, change))
}

// ## Languages, speakers and their words

pub fn Survey.language(self, name: Str) -> ListedLanguage {
  listed = @lena.send(Server.languages.all(@id))
  listed.first_where(language => language.details.name == name) else panic("no such language")
}

pub fn Survey.add_language(self, name: Str) -> ListedLanguage {
  _ = @lena.send(Server.languages.add(@id, LanguageDetails { name }))
  @language(name)
}

// A speaker of one of a survey's languages.
pub data Islander { survey: Survey, client: TestClient, language_id: Text }

// Lena speaks each of the example's languages.
pub fn Survey.lena_in(self, language: Str) -> Islander {
  Islander { survey: self, client: @lena, language_id: @language(language).id }
}

// Has someone new join a language, which is added if the list doesn't have it.
pub fn Survey.invite(self, name: Str, language: Str) -> Islander {
  is_listed = @lena.send(Server.languages.all(@id)).any(it => it.details.name == language)
  listed = if is_listed { @language(language) } else { @add_language(language) }
  client = joined(name)
  _ = client.send(Server.invitations.accept(listed.invitation))
  Islander { survey: self, client, language_id: listed.id }
}

pub fn Survey.set_removed(self, name: Str, language: Str, is_removed: Bool) {
  listed = @language(language)
  speaker = listed.speakers.first_where(it => it.name == name) else panic("no such speaker")
  @lena.send(Server.languages.set_removed(listed.id, speaker.id, is_removed))
}

pub fn Islander.question(self, gloss: Str) -> Question {
  Question { language_id: @language_id, meaning_id: @survey.meaning_id(gloss), gloss }
}

pub fn Islander.give(self, gloss: Str, spelling: Str, is_shared: Bool = true) {
  @client.send(Server.words.add(@question(gloss), WordDetails { spelling }, is_shared))
}

// Shares a word for each meaning.
pub fn Islander.give_all(self, answers: [(Str, Str)]) {
  for (gloss, spelling) in answers { @give(gloss, spelling) }
}

pub fn Islander.words(self) -> List<OwnWord> {
  @client.send(Server.forms.own_words(@language_id)).answers.map(answer => answer.word)
}

pub fn Islander.word(self, spelling: Str) -> OwnWord {
  @words().first_where(word => word.details.spelling == spelling) else panic("no such word")
}

pub fn Islander.share(self, spelling: Str) {
  @client.send(Server.words.share(@language_id, Seen.of(@word(spelling))))
}

pub fn Islander.delete(self, spelling: Str) {
  @client.send(Server.words.delete(@language_id, Seen.of(@word(spelling))))
}

pub fn Islander.withdraw_all(self) { @client.send(Server.words.withdraw_all(@language_id)) }

pub fn Islander.withdraw(self, spelling: Str) {
  @client.send(Server.words.withdraw(@language_id, @word(spelling).id))
}

pub fn Islander.respell(self, old_spelling: Str, spelling: Str, note: Str = "") {
  word = @word(old_spelling)
  change = Edit.of(word.details, WordDetails { spelling, note })
  _ = @client.send(Server.words.update(@language_id, word.id, Seen.of(word.is_shared), change))
}

pub fn Islander.open_form(self) -> BrowserTab {
  @client.open_tab("/lists/{@survey.id}/form/{@language_id}")
}

// Ana has shared "vai" for water, and Hemi "wai".
pub fn two_waters() -> (Survey, Islander, Islander) {
  survey = start_survey()
  (ana, hemi) = (survey.invite("ana", "Tongan"), survey.invite("hemi", "Māori"))
  ana.give("water", "vai")
  hemi.give("water", "wai")
  (survey, ana, hemi)
}

// ## Grouping

pub fn Survey.board(self, gloss: Str) -> List<BoardWord> {
  @lena.send(Server.boards.of_meaning(@meaning_id(gloss))).words
}

pub fn Survey.suggestions(self, gloss: Str) -> List<Move> {
  @lena.send(Server.boards.of_meaning(@meaning_id(gloss))).suggestions
}

// A step that puts these words in one place.
pub fn moving(words: List<Judged>, placement: Placement) -> List<Move> {
  [Move { words, placement }]
}

// A meaning's words that have these spellings, as Lena sees them now, in one language or in all.
pub fn Survey.seen(self, gloss: Str, spellings: [Str], language: Str = "") -> List<Judged> {
  words = @board(gloss).filter(word => language.is_empty() or word.language == language)
  words.filter(word => spellings.has(word.judged.spelling)).map(word => word.judged)
}

pub fn sight_of(words: [BoardWord]) -> Sight {
  Map.of(words, word => (word.judged.id, word.judged.group))
}

pub fn Survey.sight(self, gloss: Str) -> Sight { sight_of(@board(gloss)) }

// Lena takes a step, with a meaning's board as it is now in front of her.
pub fn Survey.place(self, gloss: Str, moves: List<Move>) {
  @lena.send(Server.groups.place(moves, @sight(gloss)))
}

pub fn Survey.move(self, gloss: Str, spellings: [Str], placement: Placement, language: Str = "") {
  @place(gloss, moving(@seen(gloss, spellings, language: language), placement))
}

pub fn Survey.group(self, gloss: Str, spellings: [Str]) { @move(gloss, spellings, :new_group) }

pub fn Survey.accept_suggestions(self, gloss: Str) { @place(gloss, @suggestions(gloss)) }

// The words in each of a meaning's groups, as in "vai wai".
pub fn Survey.groups(self, gloss: Str) -> List<Text> {
  words = @board(gloss)
  Set.of(words.filter_map(word => word.judged.group).sorted()).keys().map(group => {
    words.filter(word => word.judged.group == group).map(word => word.judged.spelling).join(" ")
  })
}

// A pair's score, as in "8 of 10". The languages are in the list's order.
pub fn Survey.score(self, first: Str, second: Str) -> Text {
  pairs = @lena.send(Server.results.overview(@id)).pairs
  pair = pairs.first_where(it => it.first.name == first and it.second.name == second)
    else panic("no such pair")
  "{pair.score.related} of {pair.score.compared}"
}

// ## A board on the page

// The spellings in the tray that has this label.
pub fn tray(tab: BrowserTab, label: Str) -> List<Text> {
  tab.texts(css("[aria-label='{label}'] .word"))
}

// Moves the words that are ticked to the tray that has this label.
pub fn move_chosen(tab: BrowserTab, label: Str) {
  tab.click("Move to…")
  tab.click("To {label}")
}
