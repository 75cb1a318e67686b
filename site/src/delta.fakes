// For any module's tests, to have eels just where they want them.
pub fn with_only(delta: Delta, eels: List<eel.Eel>) -> Delta {
  Delta { ..delta, shoal: shoal.made_of(eels) }
}
