// What the stone says as it stands.
import ../play { play }
import ../rules/board { fragments_of }
import ../rules/ogham { spell }
import ../rules/puzzle { Puzzle }
import ../wording { describe_stack }

pub view Reading(game: play, puzzle: Puzzle) {
  <section class="reading" data-verdict={game.verdict.name}>
    <h2 class="unseen-on-phone">"The stone reads"</h2>
    <div role="status">
      <ol class="letters" style.--characters={max(1, spell(game.groups).size)}>
        for at, group in game.groups key at {
          // A new key replays the animation when a letter changes.
          <li key={group.text()} class.unreadable={group.letter() is none}>{group.text()}</li>
        }
      </ol>
      <p class="verdict">{describe_stack(fragments_of(game.shown), puzzle.answers)}</p>
    </div>
  </section>
}
