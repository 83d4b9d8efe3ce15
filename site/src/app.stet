import widgets/toasts
import widgets/tooltips
import ./keeping { Keeping }
import ./lettering { Lettering }
import ./phrase_form { PhraseForm }
import ./picture { Picture }
import ./ripening { Ripening }
import ./specimen { Specimen }
import ./studio
import ./transport { PaceChooser, Transport }

view Page() {
  <main class="light" on.keydown.escape={studio.touch(none)}>
    <header>
      <h1>"The Ink Cap Alphabet"</h1>
      <p class="tagline">
        "Each mushroom holds just the ink for its share of your words. Let them melt."
      </p>
      <PhraseForm/>
    </header>
    <div class="stage">
      <Picture/>
      <Transport/>
      <Ripening/>
    </div>
    <div class="desk">
      <Specimen/>
      <Lettering/>
      <PaceChooser/>
      <Keeping/>
    </div>
    <toasts.ToastList/>
    <tooltips.Tooltips/>
  </main>
}
