// The codes that whoever runs the server hands out, each good for one account.
import codec
import io
import settings
import sha256
import unicode
import ./setting_files { read_if_set }

const least_characters = 16

// Only a code's hash is kept, so that neither the data folder nor a lookup's timing gives one away.
pub fn hash_of(code: Str) -> Text { codec.hex(sha256.sha256(code)) }

pub type Admission = anyone | by_code(hashes: Set<Text>)

pub fn read_admission() -> Admission {
  text = read_if_set("JOIN_CODES", file => io.read_text(file)) else return :anyone
  :by_code(hashes_in(text))
}

fn hashes_in(text: Str) -> Set<Text> {
  var hashes = Set<Text>()
  for index, line in text.lines() {
    code = unicode.trim(line)
    if code.is_empty() { continue }
    if code.char_count() < least_characters {
      fail settings.invalid(
        "JOIN_CODES",
        "the code on line {index + 1} has under {least_characters} characters",
      )
    }

    hashes.add(hash_of(code))
  }

  hashes
}
