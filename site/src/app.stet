import ./face/lighting { light }
import ./face/sculpture { sculpt }
import ./face/sitting { Face, Lamp }
import ./views/clay { Clay }

live tones = light(sculpt(Face {}), Lamp {})

view Page() {
  <main style.width="600px" style.background-color="#567"><Clay tones={@tones}/></main>
}
