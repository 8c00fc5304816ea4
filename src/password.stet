// A password. Its word is private to this module, so no other can print it or put it in a message.
import sha256
import ./refusal { Refusal }

pub type Password { word: Text }

pub fn Password.new(take word: Text) -> Password { Password { word } }

// `may_try` is false for an address that has used up its tries. Its answer is then the same
// whatever the password is.
pub fn Password.check(self, given: Password?, may_try: Bool) fails Refusal {
  claim succeeds == (given == self and may_try)

  other = given else fail Refusal.needs_password
  if not may_try { fail Refusal.too_many_tries }
  if not sha256.constant_time_eq(@word, other.word) { fail Refusal.wrong_password }
}
