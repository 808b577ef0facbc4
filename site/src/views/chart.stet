// The alphabet chart.
import ../drawing/shapes { step }
import ../drawing/stone { Cut }
import ../rules/ogham { Group, Letter, Mark }

table family_name(mark: Mark) -> Str {
  :right  => "Right"
  :left   => "Left"
  :across => "Across"
  :notch  => "Notch"
  :blank  => "Blank"
}

// The letters that are among `groups` are lit.
pub view Chart(groups: List<Group>) {
  <h2>"The alphabet"</h2>
  for mark in Mark.all if mark != :blank {
    <div class="family" role="group" aria-label={family_name(mark)}>
      <span class="family-name" aria-hidden="true">{family_name(mark)}</span>
      for letter in Letter.all if letter.mark == mark {
        <ChartEntry letter={letter} is_lit={letter.is_among(groups)}/>
      }
    </div>
  }
}

view ChartEntry(letter: Letter, is_lit: Bool) {
  <div class="entry" class.lit={is_lit} data-letter={letter.name}>
    <svg
      viewBox="-44 -62 88 124"
      role="img"
      aria-label={letter.strokes.with_noun("stroke", "strokes")}
    >
      <line class="stem" x1="0" x2="0" y1="-62" y2="62"/>
      for at in 0..letter.strokes {
        <Cut mark={letter.mark} y={at * step - (letter.strokes - 1) * step / 2}/>
      }
    </svg>
    <b>{letter.text}</b>
    <i lang="ga">" {letter.irish_name}"</i>
  </div>
}
