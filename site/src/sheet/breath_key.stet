// A space bar, drawn on the page for those who have a mouse or a finger.
import ../desk/key
import ../draw/handwriting { Hand }
import ../fingers

pub view BreathKey(is_ready: Bool) {
  <button
    type="button"
    id="breath-key"
    class="plain key"
    class.down={key.is_held}
    aria-disabled={not is_ready}
    aria-label="Hold to breathe in"
    aria-keyshortcuts="Space"
    on.pointerdown={if event.button == 0 { breathe_in() }}
    // With this handler, the key hears the pointer lift even if it has slid off.
    on.pointermove={}
    on.pointerup={key.release()}
    on.pointercancel={key.release()}
    on.contextmenu.prevent={}
    // Enter and screen readers click without a pointer.
    on.click={
      if event.click_count > 0 { return }
      fingers.let_go()
      key.hold_until_full()
    }
  >
    <span class="cap for-keys"><Hand text="space"/></span>
    <span class="cap for-touch"><Hand text="breathe"/></span>
    <Hand text="hold to breathe in"/>
  </button>
}

pub fn breathe_in() {
  fingers.let_go()
  key.hold()
}
