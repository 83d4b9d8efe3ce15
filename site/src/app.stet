import ./phrase_form { PhraseForm }
import ./picture { Picture }
import ./transport { Transport }

view Page() {
  <main class="light">
    <header>
      <h1>"The Ink Cap Alphabet"</h1>
      <PhraseForm/>
    </header>
    <div class="stage">
      <Picture/>
      <Transport/>
    </div>
  </main>
}
