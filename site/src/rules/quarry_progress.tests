// Stones 1 and 51 have the same word.
type Stone = first | same_word | last
data Event { grade: Grade, stone: Stone, is_hint: Bool }

fn Event.address(self) -> Address { Address { grade: @grade, number: [1, 51, 500][Int(@stone)] } }

test "a stone counts once it's restored, and as unaided if that came before any hint" (
  events: List<Event>,
) {
  var progress = QuarryProgress()
  for event in events {
    if event.is_hint {
      progress.note_hint(event.address())
    } else {
      progress.note_restored(event.address())
    }

    progress = json.decode<QuarryProgress>(json.encode(progress))
  }

  for grade in Grade.all {
    histories = Stone.all.map(stone => events.filter(it => it.grade == grade and it.stone == stone))
    expect progress.count_restored(grade) == histories.count(all => all.any(it => not it.is_hint))
    expect progress.count_unaided(grade) == histories.count(all => all.first()?.is_hint == false)
  }
}

test "the next stone goes round to the start, until the grade is finished" {
  var progress = QuarryProgress()
  for number in 1..=500 {
    if number is not 7 | 300 { progress.note_restored(Address { grade: :hard, number }) }
  }

  progress.note_hint(Address { grade: :hard, number: 7 })
  expect progress.first_broken(:hard)?.number == 7
  expect [1, 7, 300, 500].map(it => progress.next_broken(:hard, it)?.number) == [7, 300, 7, 7]

  for number in [7, 300] { progress.note_restored(Address { grade: :hard, number }) }
  expect progress.first_broken(:hard) is none and progress.next_broken(:hard, 7) is none
  expect progress.count_restored(:hard) == 500 and progress.count_unaided(:hard) == 499
  expect progress.first_broken(:easy) == Address { grade: :easy, number: 1 }
}

test "the quarry's progress is saved in the form that browsers already hold" {
  var progress = QuarryProgress()
  progress.note_hint(Address { grade: :hard, number: 37 })
  progress.note_restored(Address { grade: :easy, number: 1 })
  expect json.encode(progress)
    == `{"standings":[[{"grade":"hard","number":37},"hinted"],`
      + `[{"grade":"easy","number":1},"unaided"]]}`
}
