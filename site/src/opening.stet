// Opening another balloon, from the Gallery or a link. Only one design is saved, so the person is
// asked before it takes the place of their own.
import widgets/dialog
import ./rules/design { Design }
import ./rules/gallery
import ./studio

// `name` is what the question calls the other balloon.
pub fn open_balloon(other: Design, name: Str) {
  if would_lose_work(other) {
    is_wanted = await dialog.confirm(
      "Open {name}?",
      detail: "It replaces the one that you've been designing, in every tab. To keep yours, copy its link first. Undo can bring it back only in this tab, and not after you close or reload it, or make a change in another.",
      accept: "Open it",
      decline: "Keep mine",
    )

    if not is_wanted { return }
  }

  studio.revise(it => it = copy other)
}

fn would_lose_work(other: Design) -> Bool {
  current = studio.design
  current != other and not gallery.examples.any(example => example.design == current)
}
