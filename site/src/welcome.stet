// What a visitor sees: a word about the app, and the sign-in form.
import ../../share/river { River, Stretch }
import ./layout { LanguageLink }
import ./river_map { RiverSketch, highlight }
import ./sign_in { SignInForm }
import ./words { say }

// This river is only a picture. Each stretch's id is that of the one it flows into, and one more
// letter.
const picture = River {
  stretches: ["a", "aa", "ab", "ac", "aaa", "aba", "abb", "aca", "abaa", "abab"].map(id => Stretch {
    id,
    name: "",
    flows_into: if id.size > 1 { id.first_bytes(id.size - 1) } else { none },
  }),
}

pub view Welcome() {
  <main class="welcome">
    <div class="stack">
      <div><LanguageLink shows_name={true}/></div>
      <hgroup><h1>{say(:welcome_title)}</h1><p>{say(:welcome_text)}</p></hgroup>
      <RiverSketch
        river={picture}
        tones={highlight(picture, picture.upstream_from("aba"), :closed, others: :open)}
      />
    </div>
    <SignInForm/>
  </main>
}
