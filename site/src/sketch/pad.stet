// The pad that a sign is sketched on, with its tools.
import icons { Icon }
import extra/undo
import ../rules/geometry { Coordinate, Point, pad_size }
import ../rules/sketch { Backdrop, Handshape, Sketch, Tool }
import ./drawing { Drawing }
import ./hands { HandOutline }

// A press that's still going on.
data Stroke { pointer: Int, tool: Tool, path: List<Point> }

pub view SketchPad(sketch: Sketch, on.change: Sketch) {
  var tool = Tool.pen
  var history = undo.History<Sketch>.new()
  var last_made = sketch

  // If the sketch isn't as this pad left it, undoing would erase another tab's work.
  live can_undo = @history.can_undo() and sketch == @last_made

  fn save(changed: Sketch) {
    @last_made = changed
    on.change(changed)
  }

  fn replace_with(changed: Sketch) {
    if changed == sketch { return }
    if not @can_undo { @history.clear() }
    @history.record(sketch)
    save(changed)
  }

  fn take_back() {
    var earlier = copy sketch
    if @history.undo(edit earlier) { save(earlier) }
  }

  <div class="sketch-pad">
    <div class="tools">
      <div class="segmented" role="group" aria-label="Tool">
        <ToolButton tool={:pen} chosen={edit @tool}><Icon name={icons.pencil}/>"Pen"</ToolButton>
        <ToolButton tool={:arrow} chosen={edit @tool}>
          <Icon name={icons.move_up_right}/>"Arrow"
        </ToolButton>
        <ToolButton tool={:eraser} chosen={edit @tool}>
          <Icon name={icons.eraser}/>"Eraser"
        </ToolButton>
      </div>
      <button
        type="button"
        class="ghost icon end"
        aria-label="Undo the last mark"
        data-tip="Undo the last mark"
        disabled={not @can_undo}
        on.click={take_back()}
      >
        <Icon name={icons.undo_2}/>
      </button>
      <button
        type="button"
        class="ghost icon"
        aria-label="Clear the sketch"
        data-tip="Clear the sketch"
        disabled={sketch.is_blank()}
        on.click={replace_with(Sketch {})}
      >
        <Icon name={icons.trash_2}/>
      </button>
    </div>
    <Stamps tool={edit @tool}/>
    <Surface sketch={sketch} tool={@tool} on.draw={replace_with(value)}/>
    <small class="muted">{hint_for(@tool)}</small>
    <div class="tools">
      <span class="muted">"Draw over"</span>
      <div class="segmented" role="group" aria-label="Outline to draw over">
        for backdrop in Backdrop.all {
          <button
            type="button"
            aria-pressed={sketch.backdrop == backdrop}
            on.click={replace_with(Sketch { ..sketch, backdrop })}
          >
            {backdrop.label}
          </button>
        }
      </div>
    </div>
  </div>
}

view ToolButton(tool: Tool, edit chosen: Tool, children: view()) {
  <button type="button" aria-pressed={@chosen == tool} on.click={@chosen = tool}>children()</button>
}

view Stamps(edit tool: Tool) {
  var is_mirrored = false

  fn mirror() {
    @is_mirrored = not @is_mirrored
    if @tool is :stamp(shape, _) { @tool = :stamp(shape, @is_mirrored) }
  }

  <div class="stamps" class.mirrored={@is_mirrored} role="group" aria-label="Hands to stamp">
    for shape in Handshape.all {
      <button
        type="button"
        aria-label={shape.label}
        data-tip={shape.label}
        aria-pressed={@tool == :stamp(shape, @is_mirrored)}
        on.click={@tool = :stamp(shape, @is_mirrored)}
      >
        <svg viewBox="-84 -90 160 160" aria-hidden="true"><HandOutline shape={shape}/></svg>
      </button>
    }
    <button
      type="button"
      class="mirror"
      aria-label="Other hand"
      data-tip="Other hand"
      aria-pressed={@is_mirrored}
      on.click={mirror()}
    >
      <Icon name={icons.arrow_left_right}/>
    </button>
  </div>
}

// A stroke is shown as it's made, and is only kept if the pointer is lifted in the ordinary way.
view Surface(sketch: Sketch, tool: Tool, on.draw: Sketch) {
  var stroke: Stroke? = none

  live shown = with_stroke(sketch, @stroke)

  // A second finger, or the side of a hand, doesn't take over the stroke.
  fn begin(event: PointerEvent) {
    if event.button != 0 or (@stroke is some(held) and held.pointer != event.id) { return }
    @stroke = Stroke { pointer: event.id, tool, path: [point_of(event)] }
  }

  fn extend(event: PointerEvent) {
    if edit @stroke is some(held) and held.pointer == event.id { held.path.push(point_of(event)) }
  }

  fn end(event: PointerEvent, is_kept: Bool) {
    if @stroke?.pointer != event.id { return }
    if is_kept { on.draw(@shown) }
    @stroke = none
  }

  <div
    class="surface"
    role="img"
    aria-label="Sketch pad"
    on.pointerdown={begin(event)}
    on.pointermove={extend(event)}
    on.pointerup={end(event, true)}
    on.pointercancel={end(event, false)}
  >
    <Drawing sketch={@shown} shows_whole_pad/>
  </div>
}

fn with_stroke(take sketch: Sketch, stroke: Stroke?) -> Sketch {
  if stroke is some(held) { sketch.draw(held.tool, held.path) }
  sketch
}

fn point_of(event: PointerEvent) -> Point {
  (on_pad(event.x / event.width), on_pad(event.y / event.height))
}

fn on_pad(share: F64) -> Coordinate { (share * F64(pad_size)).round().to_int_clamped(0, pad_size) }

table hint_for(tool: Tool) -> Str {
  :pen         => "Draw what you saw. Stick figures are plenty."
  :arrow       => "Draw the way that the hand moves."
  :eraser      => "Rub over a line, an arrow or a hand to remove it."
  :stamp(_, _) => "Press to place the hand, and drag to aim its fingers."
}
