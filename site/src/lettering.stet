// The choices that change the whole wall.
import ./rules/hollow { Thickness, thickest, thinnest }
import ./rules/layout { Format }
import ./studio

pub view Lettering() {
  thickness = studio.chosen.thickness

  <section class="lettering" aria-label="Lettering">
    <div class="setting">
      <label for="thickness">"Thickness"</label>
      <input
        id="thickness"
        type="range"
        min={thinnest}
        max={thickest}
        value={Int(thickness)}
        on.input={studio.thicken(Thickness.of(value) else return)}
      />
      <output for="thickness">"{thickness} mm"</output>
    </div>
    <div class="setting">
      <span id="shape">"Wall"</span>
      <div class="segmented" role="group" aria-labelledby="shape">
        for format in Format.all {
          <button aria-pressed={studio.chosen.format == format} on.click={studio.reshape(format)}>
            {format.label}
          </button>
        }
      </div>
    </div>
  </section>
}
