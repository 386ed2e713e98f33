// What an invitation's link opens. The link is /join#CODE.
import router
import ../../src/account
import ../../src/invitations { Invitation }
import ./layout { Brand, Layout }
import ./sign_in { SignInForm }

view JoinScreen() at "/join" in Layout {
  live code = router.fragment()
  live preview = Server.invitations.preview(@code)

  <title>"An invitation"</title>
  <main class="welcome">
    if @preview.failure is some(refusal) {
      <div class="stack"><Brand/><h1 class="headline">{refusal.message}</h1></div>
    } else if @preview is some(invitation) {
      <Request invitation={invitation}/>
      <Answer code={@code} language={invitation.language}/>
    }
  </main>
}

view Request(invitation: Invitation) {
  <div class="stack">
    <Brand/>
    <h1 class="headline">"{invitation.linguist} asks for your words in {invitation.language}."</h1>
    <div>
      <h2>{invitation.title}</h2>
      <p class="introduction">{invitation.introduction}</p>
    </div>
    <ul>
      <li>"You choose whether to share each word. Only you can see the rest."</li>
      <li>
        "The linguist and this list's speakers can read a shared word. Only the linguist is told who gave it."
      </li>
      <li>
        "You can withdraw a word at any time, and it leaves every result. That can't undo a copy that someone has made."
      </li>
    </ul>
  </div>
}

view Answer(code: Text, language: Str) {
  live my_name = Server.account.my_name()

  if @my_name is some(name) {
    <div class="card stack sign-in">
      <p>"You're signed in as {name}."</p>
      <button
        class="primary"
        on.click={
          joined = await Server.invitations.accept(code)
          router.replace("/lists/{joined.list_id}/form/{joined.language_id}")
        }
      >
        "Give words in {language}"
      </button>
    </div>
  } else if @my_name.failure is not none {
    <SignInForm/>
  }
}
