// The dialog in which a player sees how each grade is going, and takes a stone from it.
import widgets/dialog
import ../journey
import ../rules/grades { Grade, stones_in_grade }
import ../rules/recipes { recipe_for }
import ../wording { describe_finished }
import ./close_button { CloseButton }

pub view QuarryDialog(on.close) {
  <dialog.Dialog class="quarry" aria-label="The quarry" on.close={on.close()}>
    <h2>"The quarry"</h2>
    <p>
      "Each grade has {stones_in_grade} stones. One is unaided if you restore it before any hint."
    </p>
    <ul class="list">
      for grade in Grade.all { <GradeRow grade={grade} on.choose={on.close()}/> }
    </ul>
    <CloseButton on.close={on.close()}/>
  </dialog.Dialog>
}

view GradeRow(grade: Grade, on.choose) {
  live recipe = recipe_for(grade)
  live restored = journey.quarry.count_restored(grade)
  live unaided = journey.quarry.count_unaided(grade)

  <li>
    <div>
      <h3>{@recipe.title}</h3>
      <p>{@recipe.summary}</p>
      <p class="tally">"{@restored} restored, {@unaided} unaided"</p>
    </div>
    if journey.quarry.first_broken(grade) is some(lowest) {
      <a class="button" href="?quarry={lowest.code()}" on.click={on.choose()}>
        "Open {@recipe.title} {lowest.number}"
      </a>
    } else {
      <p class="finished">{describe_finished(grade)}</p>
    }
  </li>
}
