// The button that opens a shortened list, and closes it again.
pub view ShowAll(count: Size, edit is_open: Bool) {
  <button class="small" aria-expanded={@is_open} on.click={@is_open = not @is_open}>
    if @is_open { "Show fewer" } else { "Show all {count.with_commas()}" }
  </button>
}
