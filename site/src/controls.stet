// The bar of tools and buttons, and the keys that do the same things. style.css says where it goes.
import icons { Drawing, Icon }
import widgets/dialog
import widgets/shortcuts { Command }
import widgets/toasts
import widgets/tooltips
import ./session
import ./session/counting
import ./session/looking
import ./session/pacing
import ./session/working
import ./touch { Tool }

type Action =
  | pick_up(Tool)
  | undo
  | redo
  | count_afresh
  | follow
  | pause
  | hurry
  | zoom_in
  | zoom_out
  | start_over

const commands: List<Command<Action>> = [
  Command { id: :pick_up(:look), label: "Look", keys: "1" },
  Command { id: :pick_up(:dig), label: "Dig", keys: "2" },
  Command { id: :pick_up(:lamp), label: "Lamp", keys: "3" },
  Command { id: :pick_up(:fill), label: "Fill", keys: "4" },
  Command { id: :undo, label: "Undo", keys: "mod+z" },
  Command { id: :redo, label: "Redo", keys: "mod+shift+z" },
  Command { id: :redo, label: "Redo", keys: "mod+y" },
  Command { id: :count_afresh, label: "Count afresh", keys: "c" },
  Command { id: :follow, label: "Follow an eel", keys: "f" },
  Command { id: :pause, label: "Pause", keys: "p" },
  Command { id: :hurry, label: "Hurry", keys: "h" },
  Command { id: :zoom_in, label: "Zoom in" },
  Command { id: :zoom_out, label: "Zoom out" },
  Command { id: :start_over, label: "Start over" },
]

var listener = shortcuts.Listener()

pub fn press(event: KeyEvent) {
  if event.repeat { return }
  if @listener.press(event, commands) is some(chosen) { run(chosen) }
}

fn run(chosen: Action) {
  match chosen {
    :pick_up(tool) => touch.pick_up(tool)
    :undo => working.undo_step()
    :redo => working.redo_step()
    :count_afresh => counting.count_afresh()
    :follow => looking.toggle_following()
    :pause => pacing.toggle_pace(:paused)
    :hurry => pacing.toggle_pace(:hurried)
    :zoom_in => looking.zoom_by(1.6)
    :zoom_out => looking.zoom_by(1.0 / 1.6)
    :start_over => ask_to_start_over()
  }
}

action ask_to_start_over() {
  skip if running

  detail = "The delta goes back to how you found it. Your kept work is cleared, and so is Undo."
  if await dialog.confirm("Start over?", detail: detail, accept: "Yes, start over") { start_over() }
}

fn start_over() {
  looking.let_go()
  session.begin_new_world()
  counting.count_new_world()
  working.forget_work()
}

pub view Controls() {
  <footer class="panel controls">
    <p class="hint">{touch.tool.hint}</p>
    <p class="hint keys">{touch.keys_hint(touch.tool)}</p>
    <div class="buttons">
      <Control does={:pick_up(:look)} icon={icons.eye} is_on={touch.tool == :look}/>
      <Control does={:pick_up(:dig)} icon={icons.shovel} is_on={touch.tool == :dig}/>
      <Control does={:pick_up(:lamp)} icon={icons.lamp_ceiling} is_on={touch.tool == :lamp}/>
      <Control does={:pick_up(:fill)} icon={icons.mountain} is_on={touch.tool == :fill}/>
      <Control does={:undo} icon={icons.undo_2} is_disabled={not working.can_undo}/>
      <Control does={:redo} icon={icons.redo_2} is_disabled={not working.can_redo}/>
      <hr/>
      <Control does={:follow} icon={icons.locate_fixed} is_on={looking.followed is not none}/>
      <Control does={:pause} icon={icons.pause} is_on={pacing.pace == :paused}/>
      <Control does={:hurry} icon={icons.fast_forward} is_on={pacing.pace == :hurried}/>
      <Control does={:zoom_in} icon={icons.zoom_in}/>
      <Control does={:zoom_out} icon={icons.zoom_out}/>
      <Control does={:start_over} icon={icons.rotate_ccw}/>
    </div>
  </footer>
  <tooltips.Tooltips/>
  <toasts.ToastList/>
  <dialog.ConfirmDialog/>
}

view Control(does: Action, icon: Drawing, is_on: Bool? = none, is_disabled: Bool = false) {
  command = commands.first_where(one => one.id == does) else return
  is_tool = does is :pick_up(_)

  <button
    class="ghost"
    class.icon={not is_tool}
    aria-label={command.label}
    aria-pressed={is_on}
    disabled={is_disabled}
    data-tip={command.label}
    data-tip-keys={key_caps(command.keys)}
    on.click={run(does)}
  >
    <Icon name={icon}/>
    if is_tool { <span>{command.label}</span> }
  </button>
}

// A shortcut's `mod` is Ctrl, though ⌘ works as well.
fn key_caps(keys: Str) -> Text {
  keys.upper_ascii().replace("MOD", "Ctrl").replace("SHIFT", "Shift")
}
