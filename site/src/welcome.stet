// What a visitor sees: what the app is for, beside the form to sign in.
import ./layout { Brand }
import ./sign_in { SignInForm }

const words_for_sky: List<(Text, Text)> = [
  ("langi", "Tongan"), ("lagi", "Samoan"), ("rangi", "Māori"), ("lani", "Hawaiian"),
]

pub view Welcome() {
  <main class="welcome">
    <div class="stack">
      <Brand/>
      <p class="headline">"One sky, and a word for it on every island."</p>
      <dl class="sky">
        for (word, language) in words_for_sky key language {
          <div><dt class="word">{word}</dt><dd>{language}</dd></div>
        }
      </dl>
      <p>
        "Speakers give their words for everyday things, and a linguist finds which are related. You choose, word by word, what may be compared, and you can take any word back."
      </p>
    </div>
    <SignInForm/>
  </main>
}
