// The canvas that shows the balloon, and what a person can do to it there.
import browser
import icons { Icon }
import vectors { vec2 }
import ../rules/design { Design }
import ../rules/grid { Panel }
import ../rules/shape { Point }
import ../rules/template { edge_length, templates }
import ../scene/panels { outline_panel }
import ../scene/pen { pen_for, size_of }
import ../scene/picture { paint_scene }
import ../scene/pose { Figure }
import ../scene/scene { Scene, Sight }
import ../studio
import ./brush { BrushTools }
import ./controls { Swatch }

pub var sight = Sight.aloft

var scene = Scene { motion: if avoids_motion() { :still } else { :drifting } }
var pointer: Point? = none
var pointed_panel: Panel? = none

// The panel that the arrow keys last reached. It counts only while a brush is held.
var cursor: Panel? = none

live keyed_panel: Panel? = if brush.tool is not none
    and @cursor is some(at)
    and studio.balloon.has(at) {
  at
} else {
  none
}

live marked_panel: Panel? = @keyed_panel else @pointed_panel

// The id of the pointer that went down last, until it lifts. Any other is ignored meanwhile.
var dragger: Int? = none

pub fn show(chosen: Sight) { @sight = chosen }
pub fn turn_to_message() { @scene.motion = :turning_to_message }

fn avoids_motion() -> Bool { Window.matches_media("(prefers-reduced-motion: reduce)") }

// Paints each frame that differs from the one before.
fn animate(canvas: HTMLCanvasElement) {
  var last_frame = await Window.next_frame()
  var painted: (Scene, Design, Point?, Panel?)? = none
  loop {
    @scene.size = size_of(canvas)
    wanted = (@scene, studio.design, @pointer, @keyed_panel)
    if painted != wanted { paint(canvas) }
    painted = wanted

    // A hidden tab gets no frames, so a long gap counts as a short one.
    now = await Window.next_frame()
    @scene.advance(min(now - last_frame, 250.0) / 1000.0, @sight, avoids_motion())
    last_frame = now
  }
}

// Strips show only on the mat.
fn current_figure() -> Figure {
  if @scene.flatness == 0.0 or not studio.design.cuts_strips {
    return @scene.figure(studio.balloon)
  }

  @scene.figure(studio.balloon, strips: studio.plan)
}

fn paint(canvas: HTMLCanvasElement) {
  pen = pen_for(canvas) else return
  figure = current_figure()
  paint_scene(pen, @scene, figure, studio.balloon)
  @pointed_panel = if @pointer is some(at) { figure.panel_at(at) } else { none }
  if @marked_panel is some(panel) { outline_panel(pen, figure, panel) }
}

fn press(event: PointerEvent) {
  if event.button != 0 { return }
  @dragger = event.id
  @pointer = none
  studio.settle()
  follow(event)
}

fn follow(event: PointerEvent) {
  if @dragger is some(id) and id != event.id { return }
  @cursor = none
  to = vec2(event.x, event.y)
  from = replace(edit @pointer, to) else to
  if @dragger is none { return }

  if brush.tool is none {
    @scene.turn_by((from.x - to.x) / (2.0 * min(event.width, event.height)))
  } else {
    @scene.motion = :still
    crossed = current_figure().panels_along(from, to)
    studio.adjust(design => brush.apply(edit design, crossed))
  }
}

fn release(event: PointerEvent) {
  if @dragger != event.id { return }
  @dragger = none
  studio.settle()
}

// With a brush, the arrow keys go from panel to panel, beginning with the one in front.
fn press_arrow(right: Int, up: Int) {
  (rows, segments) = (studio.design.rows, studio.design.segments)
  if brush.tool is none {
    if right != 0 { @scene.turn_by(-F64(right) / F64(segments)) }
    return
  }

  next = if @keyed_panel is some(Panel { row, segment }) {
    Panel { row: (row + up).clamp(0, rows - 1), segment: (segment + right).floor_mod(segments) }
  } else {
    Panel { row: rows / 2, segment: @scene.front_segment(studio.balloon) }
  }

  @cursor = next
  @scene.bring_to_front(studio.balloon, next.segment)
}

fn dab() {
  panel = @keyed_panel else return
  @scene.bring_to_front(studio.balloon, panel.segment)
  studio.revise(design => brush.apply(edit design, [panel]))
}

pub view Stage() {
  // A canvas that was removed in the middle of a drag never heard the pointer lift.
  task forget_old_drag {
    @dragger = none
    @pointer = none
  }

  <canvas
    id="stage"
    class.turnable={@sight != :flat and brush.tool is none}
    class.paintable={brush.tool is not none}
    role="img"
    tabindex="0"
    aria-label={
      if brush.tool is not none {
        "Your balloon. The arrow keys choose a panel, and Enter paints or erases it."
      } else if @sight == :flat {
        "Every panel, laid flat"
      } else {
        "Your balloon. The arrow keys turn it."
      }
    }
    on.mount={await animate(element)}
    on.pointerdown={press(event)}
    on.pointermove={follow(event)}
    on.pointerup={release(event)}
    on.pointercancel={release(event)}
    on.pointerleave={@pointer = none}
    on.keydown.left={press_arrow(-1, 0)}
    on.keydown.right={press_arrow(1, 0)}
    on.keydown.up.prevent={press_arrow(0, 1)}
    on.keydown.down.prevent={press_arrow(0, -1)}
    on.keydown.enter={dab()}
    on.keydown.space.prevent={dab()}
  ></canvas>
  <Tag/>
  <div class="tools">
    <BrushTools on.pick_up={Window.focus("stage")}/>
    if @sight != :flat { <PlayButton/> }
  </div>
}

view Tag() {
  live flat = templates(studio.balloon.envelope)

  <p id="tag" aria-live={if @keyed_panel is none { "off" } else { "polite" }}>
    if @marked_panel is some(panel) and studio.balloon.has(panel) {
      tissue = studio.balloon.tissue_of(panel)
      template = @flat[panel.row]
      <strong><Swatch tissue={tissue}/>" {panel.label()}, {tissue.label}"</strong>
      "Top {edge_length(template.top()).to_fixed(0)}, "
      "bottom {edge_length(template.bottom()).to_fixed(0)}, "
      "sides {edge_length(template.left).to_fixed(0)} mm"
      if @sight == :flat and studio.plan.run_of(panel).is_strip() {
        run = studio.plan.run_of(panel)
        side = @flat[run.first..=run.last].sum(it => edge_length(it.left))
        <span class="strip">"In strip {run.label()}, with sides of {side.to_fixed(1)} mm"</span>
      }
    } else if brush.tool is some(tool) {
      {tool.hint}
      <span class="keys">", or use the arrow keys and Enter"</span>
    } else if @sight == :flat {
      "Point at a panel to measure it"
    } else {
      "Drag to turn"
    }
  </p>
}

view PlayButton() {
  live is_drifting = @scene.motion == :drifting
  live label: Literal = if @is_drifting { "Hold still" } else { "Let it drift" }

  <button
    class="icon"
    aria-label={@label}
    data-tip={@label}
    on.click={@scene.motion = if @is_drifting { :still } else { :drifting }}
  >
    <Icon name={if @is_drifting { icons.pause } else { icons.play }}/>
  </button>
}
