// The scanner's sliders, and its buttons.
import icons { Icon }
import ../rules/probe { Probe, least_depth, most_depth, most_turn }
import ../session
import ./double_press

pub view Controls() {
  goal = session.goal

  <div class="sliders">
    <Slider
      label="Depth"
      reading="{goal.depth / 10} cm"
      min={least_depth}
      max={most_depth}
      step="10"
      setting={goal.depth}
      on.set={session.aim(Probe { ..session.goal, depth: value })}
    />
    <Slider
      label="Tilt"
      reading="{goal.tilt}°"
      min={-session.kind.most_tilt}
      max={session.kind.most_tilt}
      setting={goal.tilt}
      on.set={session.aim(Probe { ..session.goal, tilt: value })}
    />
    <Slider
      label="Turn"
      reading="{goal.turn}°"
      min={-most_turn}
      max={most_turn}
      setting={goal.turn}
      on.set={session.aim(Probe { ..session.goal, turn: value })}
    />
  </div>
  <button
    class="freeze"
    class.frozen={session.is_frozen}
    on.click={if not double_press.is_repeat_on_button(event) { session.toggle_freeze() }}
  >
    if session.is_frozen {
      <Icon name={icons.play}/>
      "Go live"
    } else {
      <Icon name={icons.snowflake}/>
      "Freeze"
    }
  </button>
  <div class="start">
    <button class="small" on.click={session.keep_start()}>
      <Icon name={icons.map_pin}/>
      "Start here"
    </button>
    <p role="status">
      if session.is_start_just_kept { "Each ewe will start here." }
    </p>
  </div>
}

// `on.set` is only ever given a number from `min` to `max`. A slider that has the focus keeps the
// arrow keys, which would otherwise slide the probe.
view Slider(label: Str, reading: Str, setting: Int, on.set: Int, ...input) {
  <label>
    <span>{label} <b aria-hidden="true">{reading}</b></span>
    <input
      type="range"
      aria-label={label}
      aria-valuetext={reading}
      ...
      value={setting}
      on.input={on.set(value)}
      on.keydown={if event.key.starts_with("Arrow") { event.stop_propagation() }}
    />
  </label>
}
