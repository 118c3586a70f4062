// The key that makes the lungs breathe, whether it's Space or the one that's drawn.
import ./desk

pub var is_held = false

pub fn hold() {
  desk.begin()
  @is_held = true
}

pub fn release() {
  @is_held = false

  // The key may be down again by the next frame, so a full breath starts on its way out now.
  desk.breathe_out_if_full()
}

// Holds the key for someone who can only press it.
pub action hold_until_full() {
  restart if running

  hold()
  while desk.stage == :breathing and @is_held and desk.leaf.trial?.phase() != :full {
    _ = await Window.next_frame()
  }

  release()
}

// A key that's let go in another window is never reported.
task release_on_blur {
  // A test can only take the focus away by hiding the tab, which sends other events too.
  claim before Window.wait_for(events) { events.has("blur") }

  loop {
    await Window.wait_for(["blur"])
    release()
  }
}

// The drawn key is about to go, and wouldn't hear a finger lift.
task release_at_the_cry {
  run while desk.stage == :crying

  release()
}
