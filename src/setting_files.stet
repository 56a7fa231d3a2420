// Files that a setting names, which are read once at the start.
import io
import settings

// Returns none if the setting isn't there. `settings` takes an empty value as unset too, which
// would turn a protection off after a slip in a script, so that's refused.
pub fn read_if_set<T: Owned>(name: Literal, read_file: fn(Path) -> T fails io.Error) -> T? {
  if Env.get(name) is none { return none }
  file = settings.path(name) else fail settings.invalid(name, "has to name a file")
  read_file(file) catch e { fail settings.invalid(name, "the file can't be read: {e}") }
}
