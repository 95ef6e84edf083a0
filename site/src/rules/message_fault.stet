// What can be wrong with a message, and the words for it. The Message tab, Print's question and the
// pattern's first page all go by this.
import ./balloon { Balloon }
import ./message { Lettering }

// They're told in this order. `complaint` follows "The message", and `id` names the printed
// warning.
pub table MessageFault | complaint: Str             | id: Literal {
  too_wide             | "is too wide to read"      | "too-wide"
  left_out             | "can't be spelled in full" | "left-out"
}

pub fn MessageFault.is_in(self, balloon: Balloon) -> Bool {
  match self {
    :too_wide => balloon.lettering.is_too_wide()
    :left_out => not balloon.missing.is_empty()
  }
}

pub fn message_faults(balloon: Balloon) -> List<MessageFault> {
  claim result.has(:too_wide) == balloon.lettering.is_too_wide()
  claim result.has(:left_out) == (balloon.missing.size > 0)

  MessageFault.all.filter(fault => fault.is_in(balloon))
}

pub fn MessageFault.detail(self, balloon: Balloon) -> Text {
  match self {
    :too_wide => describe_width(balloon.lettering)
    :left_out => describe_missing(balloon.missing)
  }
}

// This suits a message that fits, too.
pub fn describe_width(placed: Lettering) -> Text {
  taken = "It takes {placed.width().with_noun("segment", "segments")}"
  room = if placed.is_limited_by_copies() {
    "{taken}, and each of {placed.copies()} copies has room for {placed.room()}."
  } else {
    "{taken}, and {placed.room()} can be read from one side."
  }

  if not placed.is_cut_off() { return room }
  "{room} Its end is cut off after {placed.period} segments, where it begins again."
}

fn describe_missing(missing: [Text]) -> Text {
  "Left out: {missing.join(" ")}. The alphabet has A to Z, digits and ♥ ! ? & + - ' : , ."
}

// The title and the detail of one question, which tells of all that's wrong with the message.
pub fn question_about(balloon: Balloon) -> (Text, Text) {
  faults = message_faults(balloon)
  title = "Your message {faults.map(fault => fault.complaint).join(", and ")}"
  (title, faults.map(fault => fault.detail(balloon)).join(" "))
}
