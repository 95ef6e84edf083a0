// The design that's being worked on, with its history. It's saved in the browser at each change.
import storage
import extra/undo
import ./rules/balloon { Balloon }
import ./rules/cutting { cutting_list }
import ./rules/design { Design }
import ./rules/gallery
import ./rules/layout { Shopping }
import ./rules/plan { Plan }

live saved = storage.slot("design", gallery.fiesta, on.outside_change: follow_other_tab())

pub var design: Design = @saved.value
pub live balloon = Balloon(@design)
pub live plan = Plan(@balloon, @design.cuts_strips, @design.sheet)
pub live lots = cutting_list(@plan)
pub live shopping = Shopping(@lots, @plan.sheet)

// The design as it was before the drag or the typing that's under way, if any is.
var settled: Design = @saved.value
var history = undo.History<Design>.new(max_steps: 200)

pub live can_undo = @history.can_undo() or @design != @settled
pub live can_redo = @history.can_redo() and @design == @settled

// Makes part of a change. All the parts until the next `settle` are undone together.
pub fn adjust(change: fn(edit Design)) {
  var changed = @design
  change(edit changed)
  if changed != @design { keep(changed) }
}

fn keep(take changed: Design) {
  @design = changed
  @saved.set(@design)
}

pub fn settle() {
  if @design != @settled { @history.record(replace(edit @settled, @design)) }
}

// Makes a change that's undone by itself.
pub fn revise(change: fn(edit Design)) {
  settle()
  adjust(change)
  settle()
}

pub fn step_back() {
  settle()
  if @history.undo(edit @settled) { keep(@settled) }
}

pub fn step_forward() {
  settle()
  if @history.redo(edit @settled) { keep(@settled) }
}

// The history goes, or Undo would erase the other tab's work.
fn follow_other_tab() {
  @design = @saved.value
  @settled = @saved.value
  @history.clear()
}
