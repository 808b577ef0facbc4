// The quarry's grades, and the address that names each of its stones. recipes.stet says what each
// grade is.
import json { Json }

pub type Grade = easy | middling | hard
pub Grade is Json

pub const stones_in_grade = 500

pub type StoneNumber = Int where 1 <= it <= stones_in_grade

pub data Address { grade: Grade, number: StoneNumber }
pub Address is Json

// This is what follows "?quarry=", as in "hard-37".
pub fn Address.code(self) -> Text { "{@grade.name}-{@number}" }

pub fn Address.from_code(code: Str) -> Address? {
  // A stone has only one spelling, so "hard-037" and "hard-+37" name none.
  claim if result is some(address) { address.code() == code }

  (name, digits) = code.cut('-')
  address = Address {
    grade: try Grade.from_name(name),
    number: try StoneNumber.of(try (try digits).to_int()),
  }

  if address.code() == code { address } else { none }
}

pub proof fn every_stone_has_its_code(address: Address) {
  claim Address.from_code(address.code()) == address
}
