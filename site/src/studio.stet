// The design that's being worked on.
import ./rules/balloon { Balloon }
import ./rules/gallery

pub var design = gallery.fiesta
pub live balloon = Balloon(@design)
