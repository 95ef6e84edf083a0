// Printing the pattern, by the page's button or by the browser's own command.
import browser
import widgets/dialog
import ./rules/balloon { Balloon }
import ./rules/font
import ./studio
import ./views/drawer
import ./views/message_panel { describe_missing, describe_width }
import ./views/stage

pub action print_pattern() {
  skip if running

  while is_message_too_wide() or has_lost_characters() {
    (title, detail) = question_about(studio.balloon)
    is_wanted = await dialog.confirm(
      title,
      detail: detail,
      accept: "Print anyway",
      decline: "Fix the message",
    )

    if not is_wanted { return drawer.open_message() }

    // Another tab may have changed the message meanwhile, and a yes covers only what was asked.
    if question_about(studio.balloon) == (title, detail) { break }
  }

  stage.show(:pattern)
  await next_draw()
  Window.print()
}

// The title and the detail of one question, which tells of all that's wrong with the message.
fn question_about(made: Balloon) -> (Text, Text) {
  (width, missing) = (describe_width(made.lettering), describe_missing(made.missing))
  if made.missing.is_empty() { return ("Your message is too wide to read", width) }
  if not made.lettering.is_too_wide() { return ("Your message can't be spelled in full", missing) }
  ("Your message is too wide to read, and can't be spelled in full", "{width} {missing}")
}

pub fn is_message_too_wide() -> Bool {
  // This judges the design as it is now, even in the middle of typing. Balloon.new's claims say
  // what that comes to for the words that were typed.
  claim result == Balloon(studio.design).lettering.is_too_wide()

  studio.balloon.lettering.is_too_wide()
}

pub fn has_lost_characters() -> Bool {
  claim result == (font.spell(studio.design.message.words).missing.size > 0)

  not studio.balloon.missing.is_empty()
}

// The browser's menu can't be stopped for a question, so the first page has the warnings too.
pub fn show_pattern_when_printed() { window.on_beforeprint(_ => stage.show(:pattern)) }
