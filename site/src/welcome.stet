// What a visitor sees: the idea in a picture, and the form to sign in.
import ../../src/diner
import ./sign_in { SignInForm }

pub view Welcome() {
  live details = Server.diner.details()

  <main class="welcome">
    <div class="road-sign">
      <p class="next-exit">"Next exit"</p>
      <h1>{@details?.name else "Supper"}</h1>
      <p>"A hot meal, even when you can't say just when."</p>
    </div>
    <div class="form"><SignInForm/></div>
    <div class="stack">
      <p>
        "Tell us the earliest and the latest that you might pull in. We'll offer the dishes that stay good for that whole stretch, and if the road has other ideas, you can change your window."
      </p>
      <Example width={100} plates="🍲" text="A wide window gets you stew."/>
      <Example width={66} plates="🍲 🥧" text="A narrower one adds more."/>
      <Example width={40} plates="🍲 🥧 🍳 🍟" text="Call it close, and there are eggs and fries."/>
    </div>
  </main>
}

view Example(width: Int, plates: Str, text: Str) {
  <div>
    <div class="stretch" style.width="{width}%" aria-hidden="true">{plates}</div>
    <small class="muted">{text}</small>
  </div>
}
