// A loom with no puzzle on it, which weaves any two words.
import ./keepsake { Keepsake }
import ./kept
import ./letters { Letter }
import ./sharing
import ./words { Pair, capitals, longest_word, read_pair }

const example = read_pair("spelling", "tartan") else panic("not a pair")

var woven = sharing.linked_cloth() else example
var across = capitals(@woven.across)
var down = capitals(@woven.down)

live typed_pair = read_pair(@across, @down)

fn weave() {
  @woven = @typed_pair else return
  kept.add(@woven)
}

pub view FreeLoom() {
  <div class="free-loom">
    <section class="stack">
      <h2>"Weave any two words"</h2>
      <p>"Try your name and a friend’s. Every letter that you share makes a solid square."</p>
      <form on.submit={weave()}>
        <label>"Word across" <input autocomplete="off" value={edit @across}/></label>
        <label>"Word down" <input autocomplete="off" value={edit @down}/></label>
        <button class="primary" disabled={@typed_pair is none}>"Weave"</button>
      </form>
      <p role="status" class={if @typed_pair is none { "danger" } else { "muted" }}>
        if @typed_pair is none {
          "Each word needs from 1 to {longest_word} letters, A to Z."
        } else {
          "Only the letters A to Z are woven."
        }
      </p>
    </section>
    <div class="cloth"><Keepsake pair={@woven}/></div>
    <section class="stack">
      <h3>"The yarns"</h3>
      <Yarns pair={@woven}/>
    </section>
  </div>
}

view Yarns(pair: Pair) {
  <ul class="yarns">
    for letter in Letter.all {
      dye = letter.dye
      <li class.used={pair.across.has(letter) or pair.down.has(letter)}>
        <span class="spool" style.background-color="rgb({dye.red} {dye.green} {dye.blue})"></span>
        <b>{letter.capital()}</b>
        <small>{letter.dye_name}</small>
      </li>
    }
  </ul>
}
