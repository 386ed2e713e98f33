// What people may not learn about each other's words and lists.
import calls { Edit }
import server/scenarios { TestClient, anonymous }
import server/two_worlds
import ./account { joined, signed_in }
import ./forms
import ./groups
import ./languages { LanguageDetails }
import ./lists { ListDetails }
import ./main { play }
import ./meanings { MeaningDetails }
import ./results
import ./scenes { Islander, Survey, start_survey }
import ./words { WordDetails }

with scenarios

test "neither the linguist nor a fellow speaker can tell that an unshared word exists" {
  set_time_limit(10m)
  two_worlds.run(play, worlds => {
    survey = start_survey("water")
    (ana, bo) = (survey.invite("ana", "Tongan"), survey.invite("bo", "Tongan"))
    samoan = survey.add_language("Samoan")
    keeping = Server.words.add(ana.question("water"), WordDetails { spelling: "vai" }, false)
    _ = worlds.secretly(
      owner: ana.client,
      outsiders: [survey.lena, bo.client],
      () => ana.client.post_call(keeping),
    )
    _ = survey.lena.send(Server.results.pair(survey.id, ana.language_id, samoan.id))
    _ = bo.client.send(Server.results.pair(survey.id, ana.language_id, samoan.id))
  })
}

test "a withdrawn word leaves the results just as they were before it was given" {
  play(() => {
    survey = start_survey()
    (ana, hemi) = (survey.invite("ana", "Tongan"), survey.invite("hemi", "Māori"))
    hemi.give("water", "wai")
    survey.group("water", ["wai"])
    before = all_results(survey, ana, hemi)
    ana.give_all([("water", "vai"), ("fire", "afi")])
    survey.group("water", ["vai"])
    survey.group("fire", ["afi"])
    for i, reply in all_results(survey, ana, hemi) { expect reply != before[i] }

    ana.withdraw("vai")
    ana.withdraw("afi")
    expect all_results(survey, ana, hemi) == before
  })
}

fn all_results(survey: Survey, ana: Islander, hemi: Islander) -> List<Text> {
  [
    survey.lena.post_call(Server.results.overview(survey.id)),
    survey.lena.post_call(Server.results.pair(survey.id, ana.language_id, hemi.language_id)),
    survey.lena.post_call(Server.results.widest_gaps(survey.id)),
    survey.lena.post_call(Server.groups.progress(survey.id)),
    survey.lena.post_call(Server.groups.board(survey.meaning_id("water"))),
    hemi.client.post_call(Server.forms.blanks_left(hemi.language_id)),
  ].map(reply => Text(reply.body))
}

test "only the linguist may use her screens, and only members may read the results" {
  play(() => {
    survey = start_survey()
    ana = survey.invite("ana", "Tongan")
    rex = survey.invite("rex", "Samoan")
    survey.set_removed("rex", "Samoan", true)
    expect statuses_as_linguist(survey, ana.client).all(status => status == 403)
    expect statuses_as_linguist(survey, anonymous()).all(status => status == 401)
    for stranger in [rex.client, joined("mal"), signed_in("admin")] {
      expect statuses_as_linguist(survey, stranger).all(status => status == 404)
      expect [
        stranger.post_call(Server.results.overview(survey.id)),
        stranger.post_call(Server.results.widest_gaps(survey.id)),
        stranger.post_call(Server.results.pair(survey.id, ana.language_id, rex.language_id)),
      ].all(reply => reply.status() == 404)
    }
  })
}

fn statuses_as_linguist(survey: Survey, client: TestClient) -> List<Int> {
  (tongan, water) = (survey.language("Tongan"), survey.meaning_id("water"))
  (title, gloss) = (ListDetails { title: "Outliers" }, MeaningDetails { gloss: "water" })
  [
    client.post_call(Server.lists.update(survey.id, Edit.of(title, title))),
    client.post_call(Server.lists.put_away(survey.id, true)),
    client.post_call(Server.meanings.all(survey.id)),
    client.post_call(Server.meanings.add(survey.id, "sun")),
    client.post_call(Server.meanings.update(water, Edit.of(gloss, gloss))),
    client.post_call(Server.meanings.set_aside(water, true)),
    client.post_call(Server.languages.all(survey.id)),
    client.post_call(Server.languages.add(survey.id, LanguageDetails { name: "Fijian" })),
    client.post_call(Server.languages.update(tongan.id, Edit.of(tongan.details, tongan.details))),
    client.post_call(Server.languages.delete(tongan.id)),
    client.post_call(Server.languages.replace_invitation(tongan.id)),
    client.post_call(Server.languages.set_removed(tongan.id, tongan.speakers[0].id, true)),
    client.post_call(Server.groups.progress(survey.id)),
    client.post_call(Server.groups.board(water)),
  ].map(reply => Int(reply.status()))
}
