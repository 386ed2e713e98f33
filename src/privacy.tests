// What people may not learn about each other's words and lists.
import calls { Edit, Seen }
import server/scenarios { Reply, TestClient, anonymous, served_routes }
import server/two_worlds
import ../share/moves { Judged }
import ./account { joined, signed_in }
import ./boards
import ./forms
import ./groups
import ./languages { LanguageDetails }
import ./lists { ListDetails }
import ./main { play }
import ./matches { MatchDetails }
import ./meanings { MeaningDetails }
import ./people { invited }
import ./progress
import ./results
import ./scenes { Islander, Survey, moving, start_survey }
import ./side_list
import ./words { OwnWord, Question, WordDetails }

with scenarios

const proofs: Str = embed "privacy.stet"

// None of these opens a notebook, and none is a query that takes `db`. The tests below cover them.
const only_tested = """
  account/change_password account/is_admin account/is_staff account/join account/sign_in
  example/load groups/place invitations/accept languages/add languages/delete
  languages/replace_invitation languages/set_removed languages/update lists/put_away lists/start
  lists/update matches/update meanings/add meanings/set_aside meanings/update people/invite
  people/list people/set_disabled people/set_role people/withdraw reset/send_link reset/set_password
  """

test "each export has a proof in privacy.stet, or is listed as only tested" {
  play(() => {
    unproved = served_routes().filter_map(((_, path)) => {
      (file, name) = (try path.strip_prefix("/_calls/")).cut('/')
      if proofs.contains("pub fn {file}_{try name}(") { none } else { some("{file}/{try name}") }
    })

    expect unproved.sorted().join(" ") == only_tested.replace("\n", " ")
  })
}

// Ana and Bo speak Tongan, and so did Rex until he was removed. Sina speaks Samoan, and her word
// for water is grouped. The bystanders are Rex, Sina, an admin and a visitor.
data Village {
  survey: Survey,
  ana: Islander,
  bo: Islander,
  samoan_id: Text,
  bystanders: List<TestClient>,
}

fn start_village() -> Village {
  survey = start_survey("water")
  (ana, bo) = (survey.invite("ana", "Tongan"), survey.invite("bo", "Tongan"))
  (rex, sina) = (survey.invite("rex", "Tongan"), survey.invite("sina", "Samoan"))
  sina.give("water", "suāvai")
  survey.group("water", ["suāvai"])
  survey.set_removed("rex", "Tongan", true)
  Village {
    survey,
    ana,
    bo,
    samoan_id: sina.language_id,
    bystanders: [rex.client, sina.client, signed_in("admin"), anonymous()],
  }
}

// Everyone but Ana.
fn Village.outsiders(self) -> List<TestClient> { [@survey.lena, @bo.client] + @bystanders }

// Has each outsider make the calls whose arguments have to agree, which two_worlds can't make up.
fn Village.look_for(self, word: OwnWord) {
  (tongan, water) = (@ana.language_id, @ana.question("water"))
  judged = Judged { id: word.id, spelling: word.details.spelling, group: none, is_borrowed: false }
  change = Edit.of(word.details, WordDetails { spelling: "guess" })
  ana_id = copy @survey.language("Tongan").speakers[0].id
  sight = @survey.sight("water")
  for outsider in @outsiders() {
    _ = outsider.post_call(Server.progress.still_to_answer(tongan, ana_id))
    _ = outsider.post_call(Server.results.pair(@survey.id, tongan, @samoan_id))
    _ = outsider.post_call(Server.groups.place(moving([judged], :beside(judged)), sight))
    _ = outsider.post_call(Server.words.update(tongan, word.id, Seen.of(false), change))
    _ = outsider.post_call(Server.words.share(tongan, Seen.of(word)))
    _ = outsider.post_call(Server.words.withdraw(tongan, word.id))
    _ = outsider.post_call(Server.words.delete(tongan, Seen.of(word)))
    _ = outsider.post_call(Server.words.add(water, word.details, false))
  }

  use_a_mailed_link()
}

// two_worlds can't make up a link's code, so this has a visitor choose a password by a real one.
fn use_a_mailed_link() { _ = invited("newcomer") }

test "nobody else can tell that an unshared word exists" {
  set_time_limit(10m)
  two_worlds.run(play, worlds => {
    village = start_village()
    (ana, details) = (village.ana, WordDetails { spelling: "vai" })
    keeping = Server.words.add(ana.question("water"), details, false)
    _ = worlds.secretly(ana.client, village.outsiders(), () => ana.client.post_call(keeping))
    village.look_for(OwnWord { id: "guess", details, is_shared: false })
  })
}

test "nobody else can tell that an unshared word was edited" {
  set_time_limit(10m)
  two_worlds.run(play, worlds => {
    village = start_village()
    ana = village.ana
    ana.give("water", "vai", is_shared: false)
    (word, details) = (ana.word("vai"), WordDetails { spelling: "tahi", note: "For the family" })
    change = Edit.of(word.details, details)
    editing = Server.words.update(ana.language_id, word.id, Seen.of(false), change)
    _ = worlds.secretly(ana.client, village.outsiders(), () => ana.client.post_call(editing))
    village.look_for(OwnWord { ..word, details })
  })
}

test "nobody else can tell that an unshared word was deleted" {
  set_time_limit(10m)
  two_worlds.run(play, worlds => {
    village = start_village()
    ana = village.ana
    ana.give("water", "vai", is_shared: false)
    word = ana.word("vai")
    deleting = Server.words.delete(ana.language_id, Seen.of(word))
    _ = worlds.secretly(ana.client, village.outsiders(), () => ana.client.post_call(deleting))
    village.look_for(word)
  })
}

test "nobody else can tell a word that was withdrawn from one that was deleted" {
  set_time_limit(10m)
  two_worlds.run(play, worlds => {
    village = start_village()
    ana = village.ana
    ana.give("water", "vai")
    village.survey.group("water", ["suāvai", "vai"])
    word = ana.word("vai")
    _ = worlds.secretly_either(
      owner: ana.client,
      outsiders: village.outsiders(),
      () => ana.client.post_call(Server.words.withdraw(ana.language_id, word.id)),
      () => ana.client.post_call(Server.words.delete(ana.language_id, Seen.of(word))),
    )
    village.look_for(OwnWord { ..word, is_shared: false })
  })
}

// The same three words are shared in both worlds, by two speakers in one and three in the other.
// Two are spelled alike, so that their order could give their speakers away.
test "a speaker can't tell who gave a shared word" {
  set_time_limit(10m)
  two_worlds.run(play, worlds => {
    village = start_village()
    Village { survey, ana, bo, samoan_id, bystanders } = village
    (cy, di) = (survey.invite("cy", "Tongan"), survey.invite("di", "Tongan"))
    (water, outsiders) = (ana.question("water"), [di.client] + bystanders)
    _ = worlds.secretly_either(
      owner: survey.lena,
      outsiders: outsiders,
      () => share_three_words(water, ana, bo, ana),
      () => share_three_words(water, bo, ana, cy),
    )
    survey.group("water", ["suāvai", "vai"])
    speaker_ids = survey.language("Tongan").speakers.map(speaker => speaker.id)
    for outsider in outsiders {
      for id in speaker_ids {
        _ = outsider.post_call(Server.progress.still_to_answer(ana.language_id, id))
      }

      _ = outsider.post_call(Server.results.pair(survey.id, ana.language_id, samoan_id))
      _ = outsider.post_call(Server.words.add(water, WordDetails { spelling: "vai" }, true))
    }

    use_a_mailed_link()
  })
}

fn share_three_words(
  question: Question,
  first: Islander,
  second: Islander,
  third: Islander,
) -> Reply {
  for (speaker, note) in [(first, "To drink"), (second, "In a river")] {
    speaker.client.send(Server.words.add(question, WordDetails { spelling: "vai", note }, true))
  }

  third.client.post_call(Server.words.add(question, WordDetails { spelling: "tahi" }, true))
}

test "a removed speaker, an admin and a stranger learn nothing of the work on a list" {
  set_time_limit(10m)
  two_worlds.run(play, worlds => {
    survey = start_survey("water")
    (ana, rex) = (survey.invite("ana", "Tongan"), survey.invite("rex", "Tongan"))
    samoan = survey.add_language("Samoan")
    rex.give("water", "vai")
    survey.set_removed("rex", "Tongan", true)
    water = survey.meaning_id("water")
    outsiders = [rex.client, signed_in("admin"), joined("mal"), anonymous()]
    _ = worlds.secretly(survey.lena, outsiders, () => {
      ana.give("water", "vai")
      survey.group("water", ["vai"])
      survey.set_matches("v w")
      survey.reword("water", "rain")
      survey.lena.post_call(Server.meanings.set_aside(water, true))
    })

    for outsider in outsiders {
      _ = outsider.post_call(Server.results.pair(survey.id, ana.language_id, samoan.id))
    }

    use_a_mailed_link()
  })
}

test "a withdrawn word leaves the results just as they were before it was given" {
  play(() => {
    survey = start_survey()
    (ana, hemi) = (survey.invite("ana", "Tongan"), survey.invite("hemi", "Māori"))
    hemi.give("water", "wai")
    survey.group("water", ["wai"])
    before = all_results(survey, ana, hemi)
    ana.give_all([("water", "vai"), ("fire", "afi")])
    survey.group("water", ["vai"])
    survey.group("fire", ["afi"])
    for i, reply in all_results(survey, ana, hemi) { expect reply != before[i] }

    ana.withdraw("vai")
    ana.withdraw("afi")
    expect all_results(survey, ana, hemi) == before
  })
}

fn all_results(survey: Survey, ana: Islander, hemi: Islander) -> List<Text> {
  ana_id = copy survey.language("Tongan").speakers[0].id
  [
    survey.lena.post_call(Server.results.overview(survey.id)),
    survey.lena.post_call(Server.results.pair(survey.id, ana.language_id, hemi.language_id)),
    survey.lena.post_call(Server.results.widest_gaps(survey.id)),
    survey.lena.post_call(Server.side_list.all(survey.id)),
    survey.lena.post_call(Server.languages.all(survey.id)),
    survey.lena.post_call(Server.progress.still_to_answer(ana.language_id, ana_id)),
    survey.lena.post_call(Server.boards.of_meaning(survey.meaning_id("water"))),
    hemi.client.post_call(Server.forms.blanks_left(hemi.language_id)),
  ].map(reply => Text(reply.body))
}

test "only the linguist may use her screens, and only members may read the results" {
  play(() => {
    survey = start_survey()
    ana = survey.invite("ana", "Tongan")
    rex = survey.invite("rex", "Samoan")
    survey.set_removed("rex", "Samoan", true)
    expect statuses_as_linguist(survey, ana.client).all(status => status == 403)
    expect statuses_as_linguist(survey, anonymous()).all(status => status == 401)
    for stranger in [rex.client, joined("mal"), signed_in("admin")] {
      expect statuses_as_linguist(survey, stranger).all(status => status == 404)
      expect [
        stranger.post_call(Server.results.overview(survey.id)),
        stranger.post_call(Server.results.widest_gaps(survey.id)),
        stranger.post_call(Server.results.pair(survey.id, ana.language_id, rex.language_id)),
      ].all(reply => reply.status() == 404)
    }
  })
}

fn statuses_as_linguist(survey: Survey, client: TestClient) -> List<Int> {
  (tongan, water) = (survey.language("Tongan"), survey.meaning_id("water"))
  (title, gloss) = (ListDetails { title: "Outliers" }, MeaningDetails { gloss: "water" })
  sounds = Edit.of(MatchDetails { lines: "" }, MatchDetails { lines: "l r" })
  [
    client.post_call(Server.lists.update(survey.id, Edit.of(title, title))),
    client.post_call(Server.lists.put_away(survey.id, true)),
    client.post_call(Server.meanings.all(survey.id)),
    client.post_call(Server.meanings.add(survey.id, "sun")),
    client.post_call(Server.meanings.update(water, Edit.of(gloss, gloss))),
    client.post_call(Server.meanings.set_aside(water, true)),
    client.post_call(Server.languages.all(survey.id)),
    client.post_call(Server.languages.add(survey.id, LanguageDetails { name: "Fijian" })),
    client.post_call(Server.languages.update(tongan.id, Edit.of(tongan.details, tongan.details))),
    client.post_call(Server.languages.delete(tongan.id)),
    client.post_call(Server.languages.replace_invitation(tongan.id)),
    client.post_call(Server.languages.set_removed(tongan.id, tongan.speakers[0].id, true)),
    client.post_call(Server.progress.still_to_answer(tongan.id, tongan.speakers[0].id)),
    client.post_call(Server.matches.all(survey.id)),
    client.post_call(Server.matches.update(survey.id, sounds)),
    client.post_call(Server.side_list.all(survey.id)),
    client.post_call(Server.boards.of_meaning(water)),
  ].map(reply => Int(reply.status()))
}
