// Texts in the browser's storage, each under its own key. One that the browser refuses is kept here
// until it can be saved, so that play goes on.
import widgets/toasts

// `over` is what was stored when the save was refused. If that changes, another tab has newer work.
data Unsaved { text: Text, over: Text? }

var unsaved = Map<Text, Unsaved>()

task warn {
  run while not @unsaved.is_empty()

  warning = "Your changes couldn't be saved on this device."
  while await toasts.show_with_button(warning, "Try again", kind: :error, duration: 0s) {
    save_all()
  }
}

pub fn get(key: Str) -> Text? {
  stored = Storage.get(:local, key)
  if @unsaved.get(key) is some(kept) and kept.over == stored { kept.text } else { stored }
}

pub fn set(key: Str, take text: Text) {
  @unsaved[key] = Unsaved { text, over: Storage.get(:local, key) }
  save_all()
}

fn save_all() {
  @unsaved.retain((key, kept) => {
    Storage.get(:local, key) == kept.over and not Storage.set(:local, key, kept.text)
  })
}
