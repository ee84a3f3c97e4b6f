// A slider that a finger can scroll past. A browser moves its own as soon as a finger lands on it,
// before it knows whether the touch is a scroll.

// The browser reports a finger's moves, and that it was lifted, only until it begins to scroll.
data Finger { position: Int? = none, has_moved: Bool = false }

// `on.slide` hears a mouse or a key at once, and a finger when it's lifted without having scrolled.
// Until then, `on.preview` hears where it has been dragged to. `on.finish` ends a drag.
pub view Slider(position: Int, on.slide: Int, on.preview: Int, on.finish, ...input) {
  var finger: Finger? = none

  fn move_to(place: Int) {
    if @finger is some(down) {
      @finger = Finger { ..down, position: place }
      if down.has_moved { on.preview(place) }
    } else {
      on.slide(place)
    }
  }

  fn end_touch() {
    @finger = none
    on.finish()
  }

  <input
    type="range"
    min="0"
    value={position}
    on.input={move_to(value)}
    on.change={on.finish()}
    on.blur={on.finish()}
    on.touchstart={@finger = Finger {}}
    on.pointermove={if edit @finger is some(down) { down.has_moved = true }}
    on.pointercancel={if edit @finger is some(down) { down = Finger {} }}
    on.pointerup={if @finger?.position is some(place) { on.slide(place) }}
    on.touchend={end_touch()}
    on.touchcancel={end_touch()}
    ...
  />
}
