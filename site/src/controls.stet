// The buttons and the keys.
import browser
import icons { Icon }
import extra/gestures
import extra/zoomable/buttons as zoom
import widgets/shortcuts { Command }
import ./help { Help }
import ./play
import ./world { Heading }

table Control | label: Str       | shortcut: Str {
  dig         | "Dig"            | "d"
  fill        | "Fill in"        | "t"
  move        | "Pan and follow" | "m"
  undo        | "Undo"           | "z"
  pause       | "Pause"          | "p"
  step        | "One step"       | "s"
  hurry       | "Hurry"          | "h"
  start_over  | "New burrow"     | "n"
  help        | "How it works"   | "?"
}

table icon_of(control: Control) -> icons.Drawing {
  :dig        => icons.shovel
  :fill       => icons.brick_wall
  :move       => icons.hand
  :undo       => icons.undo_2
  :pause      => icons.pause
  :step       => icons.step_forward
  :hurry      => icons.fast_forward
  :start_over => icons.dices
  :help       => icons.info
}

type RingKey = move(heading: Heading, works: Bool) | follow

live commands = Control.all.flat_map(id => {
  command = Command { id, label: id.label, keys: id.shortcut }
  if id == :undo { [command, Command { ..command, keys: "mod+z" }] } else { [command] }
})

live ring_commands = Heading.all.flat_map(heading => [
  Command {
    id: RingKey.move(heading, works: false),
    label: "Move {heading.name}",
    keys: heading.shortcut,
  },
  Command {
    id: RingKey.move(heading, works: true),
    label: "Dig or mark {heading.name}",
    keys: "shift+{heading.shortcut}",
  },
]) + [Command { id: RingKey.follow, label: "Follow", keys: "f" }]

var listener = shortcuts.Listener()
var shows_help = false
var key_time = 0.0

// While nothing has the focus, the page is handed a copy of each key's event, which has lost the
// time at which the key was pressed.
pub fn keep_key_times() {
  window.on_keydown(event => if event.is_trusted { @key_time = event.time_stamp }, capture: true)
}

fn run(control: Control) {
  match control {
    :dig => play.hold(:spade)
    :fill => play.hold(:trowel)
    :move => play.hold(:hand)
    :undo => play.undo()
    :pause => play.toggle_pause()
    :step => play.take_one_step()
    :hurry => play.toggle_hurry()
    :start_over => play.start_over()
    :help => {
      play.abandon_drag()
      @shows_help = true
    }
  }
}

pub fn press_key(event: KeyEvent) {
  (width, height) = Window.size()

  // No button has a use for the view's keys, so they work wherever the focus is.
  for_view = KeyEvent { ..event, target_is_self: true }
  if @listener.press(event, @commands) is some(control) {
    run(control)
  } else if @listener.press(event, @ring_commands) is some(pressed) {
    play.steer(() => match pressed {
      :move(heading, works) => play.move_ring(heading, works, @key_time)
      :follow => play.follow_from_ring()
    })
  } else if gestures.key(for_view, F64(width), F64(height)) is some(motion) {
    play.steer(() => play.move_camera(motion))
  }
}

pub view Toolbar() {
  live scale = play.world.camera.zoom.scale
  live most_scale = play.world.camera.most_scale()

  <div class="toolbar panel" role="group" aria-label="Controls">
    <Button control={:dig} is_on={play.tool == :spade}/>
    <Button control={:fill} is_on={play.tool == :trowel}/>
    <Button control={:move} is_on={play.tool == :hand}/>
    <Button control={:undo} is_disabled={not play.world.burrow.can_undo()}/>
    <hr/>
    <Button control={:pause} is_on={play.is_paused}/>
    <Button control={:step}/>
    <Button control={:hurry} is_on={play.is_hurried}/>
    <hr/>
    <Button control={:start_over}/>
    <Button control={:help}/>
  </div>
  if @shows_help {
    <Help on.close={@shows_help = false}>
      <shortcuts.Sheet class="wide-only" commands={@commands}/>
    </Help>
  }
  <div class="zoom">
    <zoom.Buttons
      can_zoom_in={@scale < @most_scale}
      can_zoom_out={@scale > 1.0}
      on.zoom={play.steer(() => play.zoom_by(value))}
    />
  </div>
}

// A disabled one keeps the focus, as the zoom buttons do.
view Button(control: Control, is_on: Bool? = none, is_disabled: Bool = false) {
  // Few browsers make a click of a second finger's tap, so during a drag Undo doesn't wait for one.
  var has_run_early = false

  <button
    class="ghost icon"
    aria-label={control.label}
    aria-pressed={is_on}
    aria-disabled={is_disabled}
    data-tip={control.label}
    data-tip-keys={control.shortcut.upper_ascii()}
    on.pointerdown={
      @has_run_early = control == :undo and play.is_dragging()
      if @has_run_early { run(control) }
    }
    on.click={if not @has_run_early or event.click_count == 0 { run(control) }}
  >
    <Icon name={icon_of(control)}/>
  </button>
}
