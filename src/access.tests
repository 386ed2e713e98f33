import calls { Edit, Seen }
import server/access_test { Customer }
import server/scenarios { TestClient, anonymous }
import server/two_worlds
import ../share/moves { Judged, Sight }
import ./account { joined, signed_in }
import ./boards
import ./example
import ./forms
import ./groups
import ./invitations
import ./languages { LanguageDetails }
import ./lists { ListDetails }
import ./main { play }
import ./matches { MatchDetails }
import ./meanings { MeaningDetails }
import ./people { invited }
import ./progress
import ./results
import ./scenes { moving, sight_of }
import ./words { Question, WordDetails }

// This fails if a user can see or change what's another's, or use what's only for staff. It finds
// each export by itself. What the app is meant to share is listed here.
test "each route keeps users apart" with scenarios {
  set_time_limit(5m)
  access_test.run(play, set_up_users, [
    :shared("/_calls/account/join"),
    :shared("/_calls/reset/*"),
    :shared_input("POST /_calls/invitations/*", "code"),  // A link works for whoever has it.
  ])
}

// The test above lets a `:shared` route send anything. This one plays a scene twice, changing only
// a secret, and fails if any route then sends an outsider something different.
test "only staff can tell what a member's email address is" with scenarios {
  set_time_limit(5m)
  two_worlds.run(play, worlds => {
    (admin, (bo, bo_id), visitor) = (signed_in("admin"), invited("bo"), anonymous())
    _ = worlds.secretly_either(
      owner: admin,
      outsiders: [bo, visitor],
      () => admin.post_call(Server.people.invite("Ann", "ann@example.com", :member)),
      () => admin.post_call(Server.people.invite("Ann", "amy@example.com", :member)),
    )

    // two_worlds can't make up a pair of languages, a speaker of one, or a word as it's seen on a
    // board.
    list_id = bo.send(Server.example.load())
    ids = bo.send(Server.languages.all(list_id)).map(language => language.id)
    _ = bo.send(Server.results.pair(list_id, ids[0], ids[1]))
    _ = bo.send(Server.progress.still_to_answer(ids[0], bo_id))
    _ = visitor.post_call(Server.results.pair(list_id, ids[0], ids[1]))
    _ = visitor.post_call(Server.progress.still_to_answer(ids[0], bo_id))
    meaning = copy bo.send(Server.meanings.all(list_id))[0]
    words = bo.send(Server.boards.of_meaning(meaning.id)).words
    bo.send(Server.groups.place(moving([words[0].judged], :new_group), sight_of(words)))
  })
}

// List what a lower role may use after `except`, so that a route that's added later is refused too.
const only_for_admins = """
  /_calls/people/* except /_calls/people/list /_calls/people/invite /_calls/people/withdraw
  /_calls/people/set_disabled
  """

// This is called for each of two users, on one server. If the test can't make an export work, it
// prints a line to add here, and a release waits for that.
fn set_up_users(name: Str) -> Customer {
  (user, signed_out, admin) = (joined(name), joined("old-{name}"), signed_in("admin"))
  expect signed_out.post("/_calls/sign_out", "").status() == 204
  ((clerk, _), (leaver, leaver_id)) =
    (invited("clerk-{name}", :staff), invited("left-{name}", :staff))
  add_to_example(user, name)
  fill_list(user, name)
  Customer {
    people: [user],
    staff: [copy admin, copy clerk],  // They may see every user's data.
    staff_only: ["/_calls/people/*"],
    refused: [(signed_out, "/_calls/account/my_name"), (clerk, only_for_admins)],
    leavers: [(leaver, admin.new_call(Server.people.set_disabled(leaver_id, true)))],
  }
}

// The test repeats the first `words.add` that it sees, after just the calls that made its ids. On
// any other list, those would leave out accepting the invitation.
fn add_to_example(user: TestClient, name: Str) {
  list_id = user.send(Server.example.load())
  language = copy user.send(Server.languages.all(list_id))[0]
  meaning = copy user.send(Server.meanings.all(list_id))[0]
  question = Question { language_id: language.id, meaning_id: meaning.id, gloss: meaning.gloss }
  user.send(Server.words.add(question, WordDetails { spelling: "{name}'s synonym" }, true))
}

// Gives the user a list that has one of everything.
fn fill_list(user: TestClient, name: Str) {
  list_id = user.send(Server.lists.start(ListDetails { title: "{name}'s list" }))
  _ = user.send(Server.meanings.add(list_id, "{name}'s meaning\n{name}'s blank"))
  meaning = copy user.send(Server.meanings.all(list_id))[0]
  details = MeaningDetails { gloss: meaning.gloss }
  _ = user.send(Server.meanings.update(meaning.id, Edit.of(details, details)))
  sounds = Edit.of(MatchDetails { lines: "" }, MatchDetails { lines: "{name.first_chars(4)} ŋ" })
  _ = user.send(Server.matches.update(list_id, sounds))

  _ = user.send(Server.languages.add(list_id, LanguageDetails { name: "{name}'s language" }))
  language = copy user.send(Server.languages.all(list_id))[0]
  _ = user.send(Server.languages.update(language.id, Edit.of(language.details, language.details)))
  _ = user.send(Server.invitations.accept(language.invitation))
  speaker = copy user.send(Server.languages.all(list_id))[0].speakers[0]

  other_id = user.send(Server.languages.add(list_id, LanguageDetails { name: "{name}'s dialect" }))
  _ = user.send(Server.invitations.accept(user.send(Server.languages.all(list_id))[1].invitation))
  user.send(Server.languages.set_removed(other_id, speaker.id, true))
  _ = user.send(Server.results.pair(list_id, language.id, other_id))
  give_words(user, name, Question {
    language_id: language.id,
    meaning_id: meaning.id,
    gloss: meaning.gloss,
  })
}

// Leaves one word that's shared and grouped, and one that isn't shared.
fn give_words(user: TestClient, name: Str, question: Question) {
  language_id = question.language_id
  for number in 1..=3 {
    user.send(Server.words.add(question, WordDetails { spelling: "{name}'s word {number}" }, false))
  }

  given = user.send(Server.forms.own_words(language_id)).answers.map(answer => answer.word)
  user.send(Server.words.share(language_id, Seen.of(given[0])))
  user.send(Server.words.withdraw(language_id, given[1].id))
  _ = user.send(
    Server.words.update(
      language_id,
      given[1].id,
      Seen.of(false),
      Edit.of(given[1].details, given[1].details),
    )
  )
  user.send(Server.words.delete(language_id, Seen.of(given[2])))

  judged = Judged {
    id: given[0].id,
    spelling: given[0].details.spelling,
    group: none,
    is_borrowed: false,
  }

  grouped = Judged { ..judged, group: 1 }
  sight: Sight = Map.of(given[..2], word => (word.id, none))
  user.send(Server.groups.place(moving([judged], :borrowed), sight))
  user.send(
    Server.groups.place(moving([Judged { ..judged, is_borrowed: true }], :ungrouped), sight)
  )
  user.send(Server.groups.place(moving([judged], :new_group), sight))
  user.send(Server.groups.place(moving([grouped], :beside(grouped)), sight))
}
