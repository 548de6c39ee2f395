// The keys that answer a question. The layout hears them, since the focus may be anywhere on the
// page. It can't reach a question's handler from there, so it presses the question's own button.
import widgets/shortcuts
import ../../share/whales { Verdict }

pub table key_for(verdict: Verdict) -> shortcuts.Keys {
  :same      => "s"
  :different => "d"
  :unsure    => "u"
}

var listener = shortcuts.Listener()

// question.stet gives each of its buttons a `data-answer` for this to find it by.
pub fn answer_by_key(event: KeyEvent) {
  if event.repeat or not is_on_page("[data-answer]") or is_on_page("dialog[open]") { return }
  commands = Verdict.all.map(it => shortcuts.Command { id: it, label: it.label, keys: key_for(it) })
  if @listener.press(event, commands) is some(verdict) {
    Window.click_match("[data-answer={verdict.name}]", 0)
  }
}

fn is_on_page(selector: Str) -> Bool { not Window.find(selector, "").is_empty() }
