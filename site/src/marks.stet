// A set of names that outlasts a killed browser, and that two tabs can add to at once.
import storage

pub helper marks(name: Str) {
  live saved = storage.records<Bool>(name)

  pub live is_loading = @saved.is_loading

  // A record's key says all that matters, so even a damaged one counts.
  pub live all = Set.of(@saved.all.keys() + @saved.unreadable)

  pub fn add(key: Str) { @saved.set(key, true) }
}
