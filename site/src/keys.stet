// The keys that answer a question. The layout hears them, since the focus may be anywhere on the
// page, and presses the question's own button.
import widgets/shortcuts
import ../../share/whales { Verdict }

pub table key_for(verdict: Verdict) -> shortcuts.Keys {
  :same      => "s"
  :different => "d"
  :unsure    => "u"
}

var listener = shortcuts.Listener()

pub fn answer_by_key(event: KeyEvent) {
  if event.repeat or not is_on_page(".verdicts") or is_on_page("dialog[open]") { return }
  commands = Verdict.all.map(it => shortcuts.Command { id: it, label: it.label, keys: key_for(it) })
  if @listener.press(event, commands) is some(verdict) {
    Window.click_match(".verdicts .verdict-{verdict.name}", 0)
  }
}

fn is_on_page(selector: Str) -> Bool { not Window.find(selector, "").is_empty() }
