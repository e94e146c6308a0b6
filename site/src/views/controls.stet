// The sliders for the face and the lamp, a few to each tab.
import widgets/tabs
import ../choices { Smile }
import ../face/sitting {
  Hairstyle, Mouth, fraction, most_lamp_across, most_lamp_height, most_lean, most_turn,
}
import ../studio { choose }
import ./slider { Slider }

table Topic | label: Str {
  smile     | "Smile"
  eyes      | "Eyes"
  pose      | "Pose"
  hair      | "Hair"
  lamp      | "Lamp"
}

pub view Controls() {
  var topic = Topic.smile

  <tabs.Tabs
    id="topics"
    aria-label="What to adjust"
    items={Topic.all}
    selected={@topic}
    on.select={@topic = value}
  >
    view label(tab) { {tab.label} }
  </tabs.Tabs>
  <tabs.Panel id="topics" class="controls">
    match @topic {
      :smile => <SmileControls/>
      :eyes => <EyeControls/>
      :pose => <PoseControls/>
      :hair => <HairControls/>
      :lamp => <LampControls/>
    }
  </tabs.Panel>
}

view SmileControls() {
  live mouth = studio.choices.face.mouth

  <div class="smiles" role="group" aria-label="Smiles to try">
    for smile in Smile.all {
      <button
        class="plain"
        aria-pressed={@mouth == smile.mouth}
        on.click={choose(it => it.face.mouth = smile.mouth)}
      >
        <MouthSketch mouth={smile.mouth}/>
        {smile.label}
      </button>
    }
  </div>
  <Slider
    label="Curve"
    amount={@mouth.smile}
    low={-100}
    on.slide={choose(it => it.face.mouth.smile = value)}
  />
  <Slider label="Parted" amount={@mouth.open} on.slide={choose(it => it.face.mouth.open = value)}/>
  <Slider
    label="Smirk"
    amount={@mouth.smirk}
    low={-100}
    on.slide={choose(it => it.face.mouth.smirk = value)}
  />
}

view MouthSketch(mouth: Mouth) {
  live sag = 10.0 * fraction(mouth.smile)
  live gap = 7.0 * fraction(mouth.open)
  live slant = 3.5 * fraction(mouth.smirk)

  <svg viewBox="-14 -9 28 18" aria-hidden="true">
    <path
      transform="translate(0 {-@sag / 4.0})"
      d="M-10 {@slant / 2.0} Q0 {@sag - @gap} 10 {-@slant} Q0 {@sag + @gap} -10 {@slant / 2.0}"
    />
  </svg>
}

view EyeControls() {
  live eyes = studio.choices.face.eyes

  <Slider label="Lids" amount={@eyes.open} on.slide={choose(it => it.face.eyes.open = value)}/>
  <Slider
    label="Gaze"
    amount={@eyes.gaze}
    low={-100}
    on.slide={choose(it => it.face.eyes.gaze = value)}
  />
  <Slider
    label="Brows"
    amount={@eyes.brows}
    low={-100}
    on.slide={choose(it => it.face.eyes.brows = value)}
  />
  if not studio.frozen_eyes.is_empty() {
    <p class="hint">"Her eyes are frozen, so the line won't follow them until they're thawed."</p>
  }
}

view PoseControls() {
  live pose = studio.choices.face.pose

  <Angle
    label="Turn"
    degrees={@pose.turn}
    most={most_turn}
    on.slide={choose(it => it.face.pose.turn = value)}
  />
  <Angle
    label="Nod"
    degrees={@pose.nod}
    most={most_lean}
    on.slide={choose(it => it.face.pose.nod = value)}
  />
  <Angle
    label="Tilt"
    degrees={@pose.tilt}
    most={most_lean}
    on.slide={choose(it => it.face.pose.tilt = value)}
  />
}

view HairControls() {
  <div class="segmented" role="group" aria-label="Hairstyle">
    for style in Hairstyle.all {
      <button
        aria-pressed={studio.choices.face.hair == style}
        on.click={choose(it => it.face.hair = style)}
      >
        {style.label}
      </button>
    }
  </div>
}

view LampControls() {
  live lamp = studio.choices.lamp

  <Angle
    label="Across"
    degrees={@lamp.across}
    most={most_lamp_across}
    on.slide={choose(it => it.lamp.across = value)}
  />
  <Angle
    label="Height"
    degrees={@lamp.height}
    most={most_lamp_height}
    on.slide={choose(it => it.lamp.height = value)}
  />
  <Slider label="Fill light" amount={@lamp.fill} on.slide={choose(it => it.lamp.fill = value)}/>
}

view Angle(label: Str, degrees: Int, most: Int, on.slide: Int) {
  <Slider
    label={label}
    amount={degrees}
    low={-most}
    high={most}
    reading="{degrees}°"
    on.slide={on.slide(value)}
  />
}
