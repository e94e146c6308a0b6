// Says which stage the portrait has reached, and how that's going.
import ../easel
import ../line/portrait { Portrait, Stage }

const step_names: List<Text> = ["Scatter", "Space", "Join", "Untangle"]
const way_out = "Thaw something, or change her pose."

// How many of those steps are over.
fn steps_done(stage: Stage) -> Int {
  match stage {
    :spacing(0) => 0
    :spacing(_) => 1
    :joining(_, _) | :unjoinable => 2
    :untangling(_) | :knotted(_) => 3
    :finished(_, _) => 4
  }
}

fn describe(picture: Portrait) -> Text {
  count = picture.stipple.points.size
  points = count.with_noun("point", "points")
  match picture.stage {
    :spacing(0) => "Scattering {points} by darkness"
    :spacing(_) => "Spacing {points} evenly"
    :joining(_, _) => "Joining them into one loop, from the smile outward"
    :untangling(tangle) if tangle.crossings.is_empty() => "Looking for the last shortcuts"
    :untangling(tangle) =>
      "Untangling, with {tangle.crossings.size.with_noun("crossing", "crossings")} left"
    :finished(plot, first_length) => {
      saving = 100.0 * F64(first_length - plot.tour.length) / F64(first_length)
      "One line with no crossings, {saving.to_fixed(0)}% shorter than its tangle"
    }
    :unjoinable if count < 3 => "A loop can't be made from {points}. {way_out}"
    :unjoinable => "These {points} are in a row, so a loop would run back over itself. {way_out}"
    :knotted(_) => "Untangling couldn't part the red strokes. {way_out}"
  }
}

pub view Progress() {
  live done = steps_done(easel.picture.stage)

  <div class="progress">
    <ol aria-label="Stages">
      for i, name in step_names key i {
        <li class.done={i < @done} aria-current={if i == @done { "step" } else { "false" }}>
          {name}
        </li>
      }
    </ol>
    // A screen reader is told of the end, and not of each frame on the way.
    <p role="status" aria-busy={easel.picture.is_growing()}>{describe(easel.picture)}</p>
  </div>
}
