// A hint's words, which show above the stone.
import ../rules/hints { Hint }
import ../wording { describe_hint }

pub view HintBanner(hint: Hint?) {
  <div id="hint" class="hint" role="status">
    if hint is some(given) { <p>{describe_hint(given)}</p> }
  </div>
}

pub fn scroll_to_hint() { Window.scroll_into_view("hint") }
