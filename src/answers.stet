// A result or a refusal, as a value.
//
// Only `database.write` knows whether a request repeats one that was accepted. So a handler that
// works something out before its write keeps any refusal, and fails with it inside the write.
import error

pub type Answer<T> = replied(T) | refused(error.Error)

pub fn answer<T: Owned>(reply: fn() -> T fails error.Error) -> Answer<T> {
  :replied(reply() catch refusal { return :refused(refusal) })
}

pub fn Answer.or_refuse(self) -> read T {
  match self {
    :replied(value) => value
    :refused(refusal) => fail refusal
  }
}
