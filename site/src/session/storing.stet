// Keeps the viewer's works in the browser.
import widgets/toasts
import ../delta { Works }
import ../keeping

// A tab only reads this as it opens, so it keeps its own delta whatever other tabs do.
const works_key = "flood-tide.works"

var has_failed_to_keep = false

pub fn kept_works() -> Works? { keeping.from_text(try Storage.get(:local, works_key)) }

pub fn keep(works: Works) { store(keeping.to_text(works)) }

pub fn clear() { store(none) }

fn store(text: Str?) {
  if Storage.set(:local, works_key, text) or @has_failed_to_keep { return }
  @has_failed_to_keep = true
  toasts.show(
    "This browser can't save your work, so a reload will lose it.",
    kind: :warning,
    duration: 10s,
  )
}
