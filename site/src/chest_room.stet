// The screen that shows every cloth that's been kept.
import browser
import widgets/dialog
import widgets/toasts
import ./chest { Cloth }
import ./fabric { gauge_for, tartan }
import ./keepsake { Keepsake }
import ./kept
import ./paint { keep_painted, picture_of }
import ./words { Pair }

const sample_size = 456

// Each sample is a canvas, so a full chest is shown a few at a time.
const samples_at_a_time = 20

action discard(cloth: Cloth) {
  overlap if running

  removal = kept.remove(cloth)
  if await toasts.show_with_button("{cloth.pair.title()} was removed.", "Undo") {
    kept.undo(removal)
  }
}

pub view ChestRoom() {
  var limit = samples_at_a_time
  var opened: Pair? = none

  fn show_more() {
    Window.focus_match(".sample", @limit)
    @limit += samples_at_a_time
  }

  <section class="stack" tabindex="-1">
    <h2>"Your chest"</h2>
    if kept.unread != 0 {
      <p class="unread danger" role="status">{damage_notice(kept.unread)}</p>
    } else if kept.cloths.is_empty() and not kept.is_loading {
      <p class="empty">
        "Nothing here yet. Every pair that you weave is kept, whether it wins or not."
      </p>
    }
    <div class="samples">
      for cloth in kept.cloths[..min(@limit, kept.cloths.size)] key cloth.pair.title() {
        <Sample cloth={cloth} on.open={@opened = cloth.pair}/>
      }
    </div>
    if kept.cloths.size > @limit {
      <button on.click={show_more()}>"Show more"</button>
    }
    if kept.cloths.first_where(found => found.pair == @opened) is some(cloth) {
      <Unfolded cloth={cloth} on.close={@opened = none}/>
    }
  </section>
}

fn damage_notice(unread: Int?) -> Text {
  count = unread else return "The saved chest couldn’t be read. Some cloths may be missing."
  "{count.with_noun("saved cloth", "saved cloths")} couldn’t be read."
}

view Sample(cloth: Cloth, on.open) {
  <button class="plain sample" on.click={on.open()}>
    <canvas
      width={sample_size}
      height={sample_size}
      aria-hidden="true"
      on.mount={await keep_painted(element, pen => paint_sample(pen, cloth.pair))}
    ></canvas>
    <b>{cloth.pair.title()}</b>
    if cloth.solved is some(swatch) {
      <small>"★ Solved {swatch.level.title} No. {swatch.number}"</small>
    }
  </button>
}

fn paint_sample(pen: CanvasRenderingContext2D, pair: Pair) {
  gauge = gauge_for(pair, sample_size)
  threads = sample_size / gauge
  pen.draw_image(picture_of(tartan(pair, threads, threads), gauge), 0, 0)
}

view Unfolded(cloth: Cloth, on.close) {
  <dialog.Dialog class="unfolded" aria-label={cloth.pair.title()} on.close={on.close()}>
    <Keepsake pair={cloth.pair}/>
    <div class="choices">
      <button
        class="ghost"
        on.click={
          discard(cloth)
          on.close()
        }
      >
        "Remove"
      </button>
      <button class="primary" autofocus on.click={on.close()}>"Close"</button>
    </div>
  </dialog.Dialog>
}
