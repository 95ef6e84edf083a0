// The controls for the message, and the page's verdict on it.
import ../rules/balloon { Balloon, segments_needed }
import ../rules/design { Design }
import ../rules/font { letter_rows }
import ../rules/grid { row_letter }
import ../rules/level { level_of }
import ../rules/message { Lettering, Message, max_bytes, max_copies }
import ../rules/message_fault { MessageFault, describe_width }
import ../rules/tissue { Tissue }
import ../studio
import ./controls { Slider, Switch, TissuePicker }
import ./stage

live current: Message = studio.design.message
live lettering: Lettering = studio.balloon.lettering

pub view MessagePanel() {
  task face_the_writer {
    restart on @current

    stage.turn_to_message()
  }

  <h2>"Message"</h2>

  // No character that the browser counts as one has more than three bytes.
  <input
    id="words"
    aria-label="Your message"
    placeholder="A name, or a short word"
    autocomplete="off"
    maxlength={max_bytes / 3}
    value={@current.words}
    on.input={studio.adjust(design => design.message.words = value.first_bytes(max_bytes))}
  />
  <div class="stack" role="status" id="verdict"><Verdict/></div>
  <h2>"Lettering"</h2>
  <Colors/>
  <Placing/>
}

view Verdict() {
  if @lettering.width() == 0 {
    <p class="hint">"Each square of a letter is one panel, so short words work best."</p>
  } else if MessageFault.too_wide.is_in(studio.balloon) {
    <TooWide/>
  } else {
    <meter aria-label="Room used" max={@lettering.room()} value={@lettering.width()}></meter>
    <p><strong>"It fits. "</strong>{describe_width(@lettering)}</p>
  }
  if studio.balloon.stroke > 1 and @lettering.width() > 0 {
    <p class="hint">
      "These rows are narrow, so each stroke is {studio.balloon.stroke} segments wide."
    </p>
  }
  if MessageFault.left_out.is_in(studio.balloon) {
    <p class="alert warning">{MessageFault.left_out.detail(studio.balloon)}</p>
  }
  if studio.balloon.has_faint_letters() {
    <p class="alert warning">
      "Some letters are faint against what's behind them. Try other colors, or a banner."
    </p>
  }
}

view TooWide() {
  <p class="alert danger">
    <span><strong>"Too wide to read. "</strong>{MessageFault.too_wide.detail(studio.balloon)}</span>
  </p>
  if segments_needed(studio.design, studio.balloon.stroke) is some(segments) {
    <div class="row">
      <button class="small" on.click={studio.revise(design => design.segments = segments)}>
        "Use {segments} segments"
      </button>
      <span class="hint">"or shorten it."</span>
    </div>
  } else {
    <p class="hint">"More segments wouldn't be enough. {advice(studio.design, studio.balloon)}"</p>
  }
}

// This names another remedy only if the message would then fit on some number of segments.
fn advice(design: Design, made: Balloon) -> Literal {
  single = Design { ..design, message: Message { ..design.message, copies: 1 } }
  if segments_needed(design, made.thinnest_stroke()) is not none {
    "Shorten it, or move it to wider rows."
  } else if segments_needed(single, made.stroke) is not none {
    "Shorten it, or make fewer copies."
  } else {
    "Shorten it."
  }
}

view Colors() {
  fn set_banner(is_on: Bool) {
    banner: Tissue? = if is_on { @current.ink.contrasting() } else { none }
    studio.revise(design => design.message.banner = banner)
  }

  <div class="setting">
    <span>"Letters"</span>
    <div class="row">
      <TissuePicker
        name="Letters"
        chosen={@current.ink}
        on.pick={studio.revise(design => design.message.ink = value)}
      />
    </div>
  </div>
  <div class="setting">
    <Switch label="Banner" is_on={@current.banner is not none} on.switch={set_banner(value)}/>
    if @current.banner is some(banner) {
      <div class="row">
        <TissuePicker
          name="Banner"
          chosen={banner}
          on.pick={studio.revise(design => design.message.banner = value)}
        />
      </div>
    }
  </div>
}

view Placing() {
  live rows = studio.design.rows
  live first_row = @lettering.first_row

  fn stand_on(row: Int) {
    middle = level_of(row + letter_rows / 2, @rows)
    studio.adjust(design => design.message.level = middle)
  }

  <div>
    <Slider
      label="Position"
      now={@first_row}
      min={0}
      max={@rows - letter_rows}
      reading="{row_letter(@first_row)} to {row_letter(@first_row + letter_rows - 1)}"
      on.slide={stand_on(value)}
    />
    <Slider
      label="Copies"
      now={@current.copies}
      min={1}
      max={max_copies}
      reading={controls.snap_reading(@current.copies, @lettering.copies())}
      on.slide={studio.adjust(design => design.message.copies = value)}
    />
  </div>
}
