// The canvas that shows the balloon, and what a person can do to it there.
import browser
import icons { Icon }
import vectors { vec2 }
import ../rules/design { Design }
import ../rules/grid { Panel }
import ../rules/shape { Point }
import ../rules/template { edge_length, templates }
import ../scene/panels { outline_panel }
import ../scene/pen { pen_for, size_of }
import ../scene/picture { paint_scene }
import ../scene/scene { Scene, Sight }
import ../studio
import ./brush { BrushTools }
import ./controls { Swatch }

pub var sight = Sight.aloft

var scene = Scene { motion: if avoids_motion() { :still } else { :drifting } }
var pointer: Point? = none
var pointed_panel: Panel? = none

// The id of the pointer that went down last, until it lifts. Any other is ignored meanwhile.
var dragger: Int? = none

pub fn show(chosen: Sight) { @sight = chosen }
pub fn turn_to_message() { @scene.motion = :turning_to_message }

fn avoids_motion() -> Bool { Window.matches_media("(prefers-reduced-motion: reduce)") }

// Paints each frame that differs from the one before.
fn animate(canvas: HTMLCanvasElement) {
  var last_frame = await Window.next_frame()
  var painted: (Scene, Design, Point?)? = none
  loop {
    @scene.size = size_of(canvas)
    wanted = (@scene, studio.design, @pointer)
    if painted != wanted { paint(canvas) }
    painted = wanted

    // A hidden tab gets no frames, so a long gap counts as a short one.
    now = await Window.next_frame()
    @scene.advance(min(now - last_frame, 250.0) / 1000.0, @sight, avoids_motion())
    last_frame = now
  }
}

fn paint(canvas: HTMLCanvasElement) {
  pen = pen_for(canvas) else return
  figure = @scene.figure(studio.balloon)
  paint_scene(pen, @scene, figure, studio.balloon)
  @pointed_panel = if @pointer is some(at) { figure.panel_at(at) } else { none }
  if @pointed_panel is some(panel) { outline_panel(pen, figure, panel) }
}

fn press(event: PointerEvent) {
  if event.button != 0 { return }
  @dragger = event.id
  @pointer = none
  studio.settle()
  follow(event)
}

fn follow(event: PointerEvent) {
  if @dragger is some(id) and id != event.id { return }
  to = vec2(event.x, event.y)
  from = replace(edit @pointer, to) else to
  if @dragger is none { return }

  if brush.tool is none {
    @scene.turn_by((from.x - to.x) / (2.0 * min(event.width, event.height)))
  } else {
    @scene.motion = :still
    brush.apply(@scene.figure(studio.balloon).panels_along(from, to))
  }
}

fn release(event: PointerEvent) {
  if @dragger != event.id { return }
  @dragger = none
  studio.settle()
}

pub view Stage() {
  live one_segment = 1.0 / F64(studio.design.segments)

  // A canvas that was removed in the middle of a drag never heard the pointer lift.
  task forget_old_drag {
    @dragger = none
    @pointer = none
  }

  <canvas
    id="stage"
    class.turnable={@sight != :flat and brush.tool is none}
    class.paintable={brush.tool is not none}
    role="img"
    tabindex="0"
    aria-label={
      if @sight == :flat {
        "Every panel, laid flat"
      } else {
        "Your balloon. The arrow keys turn it."
      }
    }
    on.mount={await animate(element)}
    on.pointerdown={press(event)}
    on.pointermove={follow(event)}
    on.pointerup={release(event)}
    on.pointercancel={release(event)}
    on.pointerleave={@pointer = none}
    on.keydown.left={@scene.turn_by(@one_segment)}
    on.keydown.right={@scene.turn_by(-@one_segment)}
  ></canvas>
  <Tag/>
  <div class="tools">
    <BrushTools/>
    if @sight != :flat { <PlayButton/> }
  </div>
}

view Tag() {
  live flat = templates(studio.balloon.envelope)

  <p id="tag">
    if @pointed_panel is some(panel) and studio.balloon.has(panel) {
      tissue = studio.balloon.tissue_of(panel)
      template = @flat[panel.row]
      <strong><Swatch tissue={tissue}/>" {panel.label()}, {tissue.label}"</strong>
      "Top {edge_length(template.top()).to_fixed(0)}, "
      "bottom {edge_length(template.bottom()).to_fixed(0)}, "
      "sides {edge_length(template.left).to_fixed(0)} mm"
    } else if brush.tool is some(tool) {
      {tool.hint}
    } else if @sight == :flat {
      "Point at a panel to measure it"
    } else {
      "Drag to turn"
    }
  </p>
}

view PlayButton() {
  live is_drifting = @scene.motion == :drifting
  live label: Literal = if @is_drifting { "Hold still" } else { "Let it drift" }

  <button
    class="icon"
    aria-label={@label}
    data-tip={@label}
    on.click={@scene.motion = if @is_drifting { :still } else { :drifting }}
  >
    <Icon name={if @is_drifting { icons.pause } else { icons.play }}/>
  </button>
}
