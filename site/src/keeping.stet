// Taking the melt away with you.
import icons { Icon }
import widgets/toasts
import ./art/poster
import ./link
import ./studio

pub view Keeping() {
  is_bare = studio.grown.families.is_empty()

  <div class="keeping">
    <button disabled={is_bare} on.click={save_poster()}>
      <Icon name={icons.download}/>"Save the poster"
    </button>
    <button disabled={is_bare} on.click={copy_link()}>
      <Icon name={icons.link}/>"Copy a link"
    </button>
  </div>
}

action copy_link() {
  skip if running

  if await Clipboard.write(link.to_send(studio.chosen, studio.pace)) {
    toasts.show("The link is copied. It opens this very melt.")
  } else {
    toasts.show("This browser wouldn't copy it, but the link is in the address bar.", kind: :error)
  }
}

fn save_poster() {
  title = studio.chosen.phrase.words.map(word => word.text).join(" ")
  svg = poster.write(studio.grown, title, pace: studio.pace)
  Files.download(Files.from_bytes(poster.file_name(title), "image/svg+xml", svg.bytes))
  toasts.show("Your poster is an animated SVG. Open it in a browser to watch it melt.")
}
