// The design that's being worked on.
import ./rules/balloon { Balloon }
import ./rules/design { Design }
import ./rules/gallery

pub var design = gallery.fiesta
pub live balloon = Balloon(@design)

pub fn adjust(change: fn(edit Design)) {
  var changed = @design
  change(edit changed)
  @design = changed
}
