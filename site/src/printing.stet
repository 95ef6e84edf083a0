// Printing the pattern, by the page's button or by the browser's own command.
import browser
import widgets/dialog
import ./rules/balloon { Balloon }
import ./rules/font
import ./studio
import ./views/drawer
import ./views/message_panel { describe_width }
import ./views/stage

pub action print_pattern() {
  skip if running

  if is_message_too_wide() {
    is_wanted = await dialog.confirm(
      "Your message is too wide to read",
      detail: describe_width(studio.balloon.lettering),
      accept: "Print anyway",
      decline: "Fix the message",
    )

    if not is_wanted { return drawer.open_message() }
  }

  stage.show(:pattern)
  await next_draw()
  Window.print()
}

pub fn is_message_too_wide() -> Bool {
  // This judges the design as it is now, even in the middle of typing. Balloon.new's claims say
  // what that comes to for the words that were typed.
  claim result == Balloon(studio.design).lettering.is_too_wide()

  studio.balloon.lettering.is_too_wide()
}

pub fn has_lost_characters() -> Bool {
  claim result == (font.spell(studio.design.message.words).missing.size > 0)

  not studio.balloon.missing.is_empty()
}

// The browser's menu can't be stopped for a question, so the pattern's cover has the warning too.
pub fn show_pattern_when_printed() { window.on_beforeprint(_ => stage.show(:pattern)) }
