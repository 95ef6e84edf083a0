// Printing the pattern, by the page's button or by the browser's own command.
import browser
import widgets/dialog
import ./rules/balloon { Balloon }
import ./rules/font
import ./rules/message_fault { message_faults, question_about }
import ./studio
import ./views/drawer
import ./views/stage

pub action print_pattern() {
  skip if running

  while has_faulty_message() {
    (title, detail) = question_about(studio.balloon)
    is_wanted = await dialog.confirm(
      title,
      detail: detail,
      accept: "Print anyway",
      decline: "Fix the message",
    )

    if not is_wanted { return drawer.open_message() }

    // Another tab may have changed the message meanwhile, and a yes covers only what was asked.
    if question_about(studio.balloon) == (title, detail) { break }
  }

  stage.show(:pattern)
  await next_draw()
  Window.print()
}

pub fn has_faulty_message() -> Bool {
  // This judges the design as it is now, even in the middle of typing. Balloon.new's claims say
  // what too wide comes to for the words that were typed.
  spec is_too_wide = Balloon(studio.design).lettering.is_too_wide()
  spec has_lost_characters = font.spell(studio.design.message.words).missing.size > 0
  claim result == (is_too_wide or has_lost_characters)

  not message_faults(studio.balloon).is_empty()
}

// The browser's menu can't be stopped for a question, so the first page has the warnings too.
pub fn show_pattern_when_printed() { window.on_beforeprint(_ => stage.show(:pattern)) }
