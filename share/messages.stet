// Either the server or the page may be the first to notice this.
pub fn renamed_elsewhere(present_name: Str) -> Text {
  "Someone else has renamed it, and it's now “{present_name}”. Save again to replace that."
}
