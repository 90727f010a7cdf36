// The pad that a sign is sketched on, with its tools.
import icons { Icon }
import extra/undo
import ../rules/geometry { Coordinate, Point, pad_size }
import ../rules/sketch { Backdrop, Handshape, Sketch, Tool }
import ./drawing { Drawing }
import ./hands { HandOutline }

type Holder = pointer(Int) | keys

// A press that's still going on.
data Stroke { holder: Holder, tool: Tool, path: List<Point> }

// While it `ignores_pointer`, only the keys draw.
pub view SketchPad(sketch: Sketch, ignores_pointer: Bool, on.change: Sketch) {
  var tool = Tool.pen
  var history = undo.History<Sketch>.new()
  var last_made = sketch

  // If the sketch isn't as this pad left it, undoing would erase another tab's work.
  live can_undo = @history.can_undo() and sketch == @last_made

  fn save(changed: Sketch) {
    @last_made = changed
    on.change(changed)
  }

  fn replace_with(changed: Sketch) {
    if changed == sketch { return }
    if not @can_undo { @history.clear() }
    @history.record(sketch)
    save(changed)
  }

  fn take_back() {
    var earlier = copy sketch
    if @history.undo(edit earlier) { save(earlier) }
  }

  <div class="sketch-pad">
    <div class="tools">
      <div class="segmented" role="group" aria-label="Tool">
        <ToolButton tool={:pen} chosen={edit @tool}><Icon name={icons.pencil}/>"Pen"</ToolButton>
        <ToolButton tool={:arrow} chosen={edit @tool}>
          <Icon name={icons.move_up_right}/>"Arrow"
        </ToolButton>
        <ToolButton tool={:eraser} chosen={edit @tool}>
          <Icon name={icons.eraser}/>"Eraser"
        </ToolButton>
      </div>
      <button
        type="button"
        class="ghost icon end"
        aria-label="Undo the last mark"
        data-tip="Undo the last mark"
        disabled={not @can_undo}
        on.click={take_back()}
      >
        <Icon name={icons.undo_2}/>
      </button>
      <button
        type="button"
        class="ghost icon"
        aria-label="Clear the sketch"
        data-tip="Clear the sketch"
        disabled={sketch.is_blank()}
        on.click={replace_with(Sketch {})}
      >
        <Icon name={icons.trash_2}/>
      </button>
    </div>
    <Stamps tool={edit @tool}/>
    <Surface
      sketch={sketch}
      tool={@tool}
      ignores_pointer={ignores_pointer}
      on.draw={replace_with(value)}
    />
    <small class="muted">{hint_for(@tool)}</small>
    <div class="tools">
      <span class="muted">"Draw over"</span>
      <div class="segmented" role="group" aria-label="Outline to draw over">
        for backdrop in Backdrop.all {
          <button
            type="button"
            aria-pressed={sketch.backdrop == backdrop}
            on.click={replace_with(Sketch { ..sketch, backdrop })}
          >
            {backdrop.label}
          </button>
        }
      </div>
    </div>
  </div>
}

view ToolButton(tool: Tool, edit chosen: Tool, children: view()) {
  <button type="button" aria-pressed={@chosen == tool} on.click={@chosen = tool}>children()</button>
}

view Stamps(edit tool: Tool) {
  var is_mirrored = false

  fn mirror() {
    @is_mirrored = not @is_mirrored
    if @tool is :stamp(shape, _) { @tool = :stamp(shape, @is_mirrored) }
  }

  <div class="stamps" class.mirrored={@is_mirrored} role="group" aria-label="Hands to stamp">
    for shape in Handshape.all {
      <button
        type="button"
        aria-label={shape.label}
        data-tip={shape.label}
        aria-pressed={@tool == :stamp(shape, @is_mirrored)}
        on.click={@tool = :stamp(shape, @is_mirrored)}
      >
        <svg viewBox="-84 -90 160 160" aria-hidden="true"><HandOutline shape={shape}/></svg>
      </button>
    }
    <button
      type="button"
      class="mirror"
      aria-label="Other hand"
      data-tip="Other hand"
      aria-pressed={@is_mirrored}
      on.click={mirror()}
    >
      <Icon name={icons.arrow_left_right}/>
    </button>
  </div>
}

// A stroke is shown as it's made, and is only kept if the tool is lifted in the ordinary way.
view Surface(sketch: Sketch, tool: Tool, ignores_pointer: Bool, on.draw: Sketch) {
  var stroke: Stroke? = none
  var cursor: Point = (pad_size / 2, pad_size / 2)

  live is_ignored = ignores_pointer and @stroke?.holder is some(:pointer(_))
  live shown = with_stroke(sketch, if @is_ignored { none } else { @stroke })

  // A second finger, or the side of a hand, doesn't take over the stroke.
  fn begin(holder: Holder, at: Point) {
    if @stroke is some(held) and held.holder != holder { return }
    @stroke = Stroke { holder, tool, path: [at] }
  }

  fn extend(holder: Holder, to: Point) {
    if edit @stroke is some(held) and held.holder == holder { held.path.push(to) }
  }

  fn end(holder: Holder, is_kept: Bool) {
    if @stroke?.holder != holder { return }
    if is_kept { on.draw(@shown) }
    @stroke = none
  }

  fn press_pointer(event: PointerEvent) {
    end(:keys, true)
    if event.button == 0 { begin(:pointer(event.id), point_of(event)) }
  }

  fn press_key(event: KeyEvent) {
    if event.key is " " | "Enter" {
      event.prevent_default()
      if event.repeat { return }
      if @stroke is none { begin(:keys, @cursor) } else { end(:keys, true) }
    } else if moved_by(event, @cursor) is some(to) {
      event.prevent_default()
      @cursor = to
      extend(:keys, to)
    }
  }

  <div
    class="surface"
    role="application"
    aria-label="Sketch pad"
    aria-describedby="pad-keys"
    tabindex="0"
    on.pointerdown={press_pointer(event)}
    on.pointermove={extend(:pointer(event.id), point_of(event))}
    on.pointerup={end(:pointer(event.id), true)}
    on.pointercancel={end(:pointer(event.id), false)}
    on.keydown={press_key(event)}
    on.blur={end(:keys, true)}
  >
    <Drawing sketch={@shown} shows_whole_pad/>
    <span
      class="cursor"
      class.down={@stroke?.holder == :keys}
      style.left="{F64(@cursor.0 * 100) / F64(pad_size)}%"
      style.top="{F64(@cursor.1 * 100) / F64(pad_size)}%"
    ></span>
    <small id="pad-keys" class="keys">"Arrows move. Space puts the tool down, and lifts it."</small>
  </div>
}

// It's none unless the key is an arrow.
fn moved_by(event: KeyEvent, from: Point) -> Point? {
  step = if event.shift { 2 } else { 10 }
  (across, down) = match event.key {
    "ArrowLeft" => (-step, 0)
    "ArrowRight" => (step, 0)
    "ArrowUp" => (0, -step)
    "ArrowDown" => (0, step)
    else => return none
  }

  ((from.0 + across).clamp(0, pad_size), (from.1 + down).clamp(0, pad_size))
}

fn with_stroke(take sketch: Sketch, stroke: Stroke?) -> Sketch {
  if stroke is some(held) { sketch.draw(held.tool, held.path) }
  sketch
}

fn point_of(event: PointerEvent) -> Point {
  (on_pad(event.x / event.width), on_pad(event.y / event.height))
}

fn on_pad(share: F64) -> Coordinate { (share * F64(pad_size)).round().to_int_clamped(0, pad_size) }

table hint_for(tool: Tool) -> Str {
  :pen         => "Draw what you saw. Stick figures are plenty."
  :arrow       => "Draw the way that the hand moves."
  :eraser      => "Rub over a line, an arrow or a hand to remove it."
  :stamp(_, _) => "Press to place the hand, and drag to aim its fingers."
}
