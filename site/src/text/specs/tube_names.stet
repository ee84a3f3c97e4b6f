part of tube_names

// What a vessel should be called, in the steps for a sample whose own tube is `name`.
pub spec fn is_called(text: Str, vessel: Vessel, portion: Portion, name: Str) -> Bool {
  match vessel {
    :buffer => text == "buffer"
    :pool => text == "pool"
    :tube(0) => text == name
    :tube(count) => count <= portion.dilutions.size
      and text.bytes
        == name.bytes
          + " 1:".bytes
          + decimal_with_commas(
            mixed(portion.dilutions[..count]) / carried(portion.dilutions[..count])
          )
  }
}
