// How many points the line has.
import ../choices { Detail }
import ../studio

pub view LinePanel() {
  <section class="panel" aria-labelledby="detail-title">
    <h2 id="detail-title">"Detail"</h2>
    <div class="segmented" role="group" aria-labelledby="detail-title">
      for detail in Detail.all {
        <button
          aria-pressed={studio.choices.detail == detail}
          on.click={studio.choose(it => it.detail = detail)}
        >
          {detail.label}
        </button>
      }
    </div>
  </section>
}
