// The words "Par is N slides", as they're printed on a sheet or in results, and as they're read
// back.
import ./pasted { Pasted }

// A sheet states a par that isn't its drawing's.
pub type WrongPar {}

pub fn sentence(par: Int) -> Text { "Par is {par.with_noun("slide", "slides")}." }

// Fails if a sheet has "Par is N slide" anywhere, with an N that isn't this par.
pub fn confirm(saved: [u8], par: Int) {
  for line in Pasted(saved).lines() {
    words = line.words().list()
    for at in 0..words.size {
      [before, "is", number, after, ..] = words[at..] else continue
      if before.ends_with("Par") and after.starts_with("slide") and is_other_number(number, par) {
        fail WrongPar {}
      }
    }
  }
}

// A sheet prints a par of 1,000 or more with commas.
fn is_other_number(word: Str, number: Int) -> Bool {
  digits = word.replace(",", "")
  is_number =
    digits.bytes.all(byte => byte.is_digit()) and (word == digits or word == digits.with_commas())
  is_number and digits.to_int() != number
}
