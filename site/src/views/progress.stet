// Says which stage the portrait has reached, and how that's going.
import ../line/portrait { Portrait, Stage }
import ../studio

const step_names: List<Text> = ["Scatter", "Space", "Join", "Untangle"]

// How many of those steps are over.
fn steps_done(stage: Stage) -> Int {
  match stage {
    :spacing(0) => 0
    :spacing(_) => 1
    :joining(_, _) => 2
    :untangling(_) => 3
    :finished(_, _) => 4
  }
}

fn describe(picture: Portrait) -> Text {
  points = picture.stipple.points.size.with_commas()
  match picture.stage {
    :spacing(0) => "Scattering {points} points by darkness"
    :spacing(_) => "Spacing {points} points evenly"
    :joining(_, _) => "Joining them into one loop, from the smile outward"
    :untangling(tangle) if tangle.crossings.is_empty() => "Looking for the last shortcuts"
    :untangling(tangle) =>
      "Untangling, with {tangle.crossings.size.with_noun("crossing", "crossings")} left"
    :finished(plot, first_length) => {
      saving = 100.0 * F64(first_length - plot.tour.length) / F64(first_length)
      "One line with no crossings, {saving.to_fixed(0)}% shorter than its tangle"
    }
  }
}

pub view Progress() {
  live done = steps_done(studio.picture.stage)

  <div class="progress">
    <ol aria-label="Stages">
      for i, name in step_names key i {
        <li class.done={i < @done} aria-current={if i == @done { "step" } else { "false" }}>
          {name}
        </li>
      }
    </ol>
    // A screen reader is told of the end, and not of each frame on the way.
    <p role="status" aria-busy={@done < step_names.size}>{describe(studio.picture)}</p>
  </div>
}
