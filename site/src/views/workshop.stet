// The dialog in which a player carves a stone of their own.
import browser
import icons { Icon }
import json { Json }
import storage
import widgets/dialog
import widgets/toasts
import ../drawing/margin { brackets }
import ../drawing/shapes
import ../drawing/stone { FragmentPicture }
import ../rules/carving { carve }
import ../rules/gift { Flaw, Gift, longest_word }
import ../rules/ogham { Letter }
import ../rules/typing { letters_of }
import ../wording { describe_flaw }
import ./annotations { Annotations }
import ./close_button { CloseButton }

data Typed { word: Text = "", clue: Text = "" }
Typed is Json

// This is saved in the browser, so that closing the dialog or the page loses nothing.
live saved = storage.slot("ogham-workshop", Typed {})
live word = @saved.value.word
live clue = @saved.value.clue

type Draft = ready(code: Text) | flawed(Flaw)

live draft = check_draft(@word, @clue)
live letters: List<Letter> = letters_of(@word) catch _ { [] }

fn check_draft(typed_word: Str, typed_clue: Str) -> Draft {
  Draft.ready(Gift(typed_word, typed_clue).code()) catch flaw { Draft.flawed(flaw) }
}

pub view Workshop(on.close) {
  <dialog.Dialog class="workshop" aria-label="Carve your own" on.close={on.close()}>
    <div class="bench">
      <Preview letters={@letters[..min(@letters.size, longest_word)]}/>
      <div class="stack">
        <h2>"Carve your own"</h2>
        <p>"Carve a word or a name. We'll break the stone, and give you a link to send."</p>
        <label>
          "Word"
          <input
            autofocus
            autocomplete="off"
            spellcheck="false"
            value={@word}
            on.input={@saved.change(it => it.word = copy value)}
          />
        </label>
        <label>
          "Clue"
          <input
            autocomplete="off"
            value={@clue}
            on.input={@saved.change(it => it.clue = copy value)}
          />
        </label>
        match @draft {
          :flawed(flaw) => <p class="flaw" role="status">{describe_flaw(flaw)}</p>
          :ready(code) => <Sharing code={code} on.play={on.close()}/>
        }
        <CloseButton on.close={on.close()}/>
      </div>
    </div>
  </dialog.Dialog>
}

view Preview(letters: List<Letter>) {
  live stone = carve(letters)
  live has_outer_labels = brackets([@stone], 0).any(bracket => bracket.is_label_outer)

  <div class="preview" class.crowded={@has_outer_labels} style.--height={shapes.height(@stone)}>
    <div><FragmentPicture fragment={@stone}/><Annotations stack={[@stone]} position={0}/></div>
  </div>
}

view Sharing(code: Text, on.play) {
  var page = "{window.origin}{window.location.pathname}"
  live link = "{@page}?gift={code}"

  action copy_link() {
    skip if running

    if await Clipboard.write(@link) {
      toasts.show("The link is copied.", kind: :success)
    } else {
      toasts.show("This browser wouldn't copy the link, so copy it from the field.", kind: :error)
    }
  }

  <label>"Link" <input readonly value={@link}/></label>
  <div class="row">
    <button class="primary" on.click={copy_link()}><Icon name={icons.link}/>"Copy link"</button>
    <a class="button" href="?gift={code}" on.click={on.play()}>"Try it yourself"</a>
  </div>
}
