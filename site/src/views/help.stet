// The rules, with pictures that are drawn and read by the same code as the game's.
import widgets/dialog
import widgets/shortcuts
import ../drawing/stone { FragmentPicture }
import ../rules/fragment { Fragment, parse_fragment }
import ./annotations { Annotations }
import ./toolbar { keyed_commands }

const upright: List<Fragment> = [parse_fragment("hill .>>>. saw")]
const upside_down = upright.map(fragment => fragment.turned())
const merging = ["slope .<< wave", "wave <<. horns"].map(parse_fragment)
const too_many = ["saw ooo hill", "hill ooo dale"].map(parse_fragment)

pub view Help(on.close) {
  <dialog.Dialog class="help" aria-label="How to play" on.close={on.close()}>
    <h2 tabindex="-1" autofocus>"How to play"</h2>
    <p>
      "Ogham is an early Irish alphabet, cut along the edge of a standing stone and read from the "
      "ground up. Stack the fragments so that their breaks fit and their strokes answer the clue. "
      "Any stack that does both is right, even with fragments left over."
    </p>
    <div class="rules">
      <figure>
        <div class="pictures"><Example stack={upright}/><Example stack={upside_down}/></div>
        <figcaption>"Turning a fragment over moves its strokes to the other side."</figcaption>
      </figure>
      <figure>
        <Example stack={merging}/>
        <figcaption>
          "Like strokes that meet at a join, with no blank between, are one letter."
        </figcaption>
      </figure>
      <figure>
        <Example stack={too_many}/>
        <figcaption>"More than five together can't be read at all."</figcaption>
      </figure>
    </div>
    <div class="controls">
      <p>
        "Drag a fragment, or tap it and then its new place, or use the buttons beside it. With a "
        "keyboard, Space picks one up, the arrows move it and Space puts it down."
      </p>
      <shortcuts.Sheet commands={keyed_commands}/>
    </div>
    <footer>
      <small>"These inscriptions are made up for practice, and spell English words."</small>
      <button class="primary" on.click={on.close()}>"Back to the stone"</button>
    </footer>
  </dialog.Dialog>
}

view Example(stack: List<Fragment>) {
  <div class="example">
    for at, fragment in stack key at {
      <div>
        <FragmentPicture fragment={fragment} grain={at}/><Annotations stack={stack} position={at}/>
      </div>
    }
  </div>
}
