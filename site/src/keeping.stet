// Taking the melt away with you.
import icons { Icon }
import widgets/toasts
import ./art/poster
import ./studio

pub view Keeping() {
  is_bare = studio.grown.letters.is_empty()

  <div class="keeping">
    <button disabled={is_bare} on.click={save_poster()}>
      <Icon name={icons.download}/>"Save the poster"
    </button>
  </div>
}

fn save_poster() {
  title = studio.chosen.phrase.words.map(word => word.text).join(" ")
  svg = poster.write(studio.grown, title)
  Files.download(Files.from_bytes(poster.file_name(title), "image/svg+xml", svg.bytes))
  toasts.show("Your poster is an animated SVG. Open it in a browser to watch it melt.")
}
