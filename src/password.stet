// A password. Its word is private to this module, so no other can print it or put it in a message.
import sha256

pub type Password { word: Text }

pub fn Password.new(take word: Text) -> Password { Password { word } }

pub fn Password.matches(self, given: Password?) -> Bool {
  claim result == (given == self)

  given is some(other) and sha256.constant_time_eq(@word, other.word)
}
