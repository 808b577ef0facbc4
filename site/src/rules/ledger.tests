// Stones 1 and 51 have the same word.
type Stone = first | same_word | last
data Event { grade: Grade, stone: Stone, is_hint: Bool }

fn Event.address(self) -> Address { Address { grade: @grade, number: [1, 51, 500][Int(@stone)] } }

test "a stone counts once it's restored, and as unaided if that came before any hint" (
  events: List<Event>,
) {
  var ledger = Ledger()
  for event in events {
    if event.is_hint {
      ledger.note_hint(event.address())
    } else {
      ledger.note_restored(event.address())
    }

    ledger = json.decode<Ledger>(json.encode(ledger))
  }

  for grade in Grade.all {
    histories = Stone.all.map(stone => events.filter(it => it.grade == grade and it.stone == stone))
    expect ledger.count_restored(grade) == histories.count(all => all.any(it => not it.is_hint))
    expect ledger.count_unaided(grade) == histories.count(all => all.first()?.is_hint == false)
  }
}

test "the next stone goes round to the start, until the grade is finished" {
  var ledger = Ledger()
  for number in 1..=500 {
    if number is not 7 | 300 { ledger.note_restored(Address { grade: :hard, number }) }
  }

  ledger.note_hint(Address { grade: :hard, number: 7 })
  expect [0, 7, 300, 500].map(it => ledger.next_broken(:hard, it)?.number) == [7, 300, 7, 7]

  for number in [7, 300] { ledger.note_restored(Address { grade: :hard, number }) }
  expect ledger.next_broken(:hard, 0) is none
  expect ledger.count_restored(:hard) == 500 and ledger.count_unaided(:hard) == 499
  expect ledger.next_broken(:easy, 0) == Address { grade: :easy, number: 1 }
}

test "the quarry's progress is saved in the form that browsers already hold" {
  var ledger = Ledger()
  ledger.note_hint(Address { grade: :hard, number: 37 })
  ledger.note_restored(Address { grade: :easy, number: 1 })
  expect json.encode(ledger)
    == `{"standings":[[{"grade":"hard","number":37},"hinted"],`
      + `[{"grade":"easy","number":1},"unaided"]]}`
}
