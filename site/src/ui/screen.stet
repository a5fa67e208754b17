// Whether the window is too short to have the buttons under the inn, as on a sideways phone.

// With the buttons underneath, a narrow window shrinks the bubbles' lettering, and a short one
// leaves a button or "Ask for a table" below the screen. The narrower it is, the more the words
// wrap.
const cramped_shapes = [
  "(orientation: landscape) and (width <= 791px)",
  "(orientation: landscape) and (width <= 1000px) and (height <= 540px)",
  "(orientation: landscape) and (width <= 1013px) and (height <= 537px)",
  "(orientation: landscape) and (width <= 1184px) and (height <= 509px)",
  "(orientation: landscape) and (height <= 483px)",
].join(", ")

pub var is_sideways = Window.matches_media(cramped_shapes)

task follow_the_window {
  loop {
    await Window.wait_for(["resize"])
    @is_sideways = Window.matches_media(cramped_shapes)
  }
}
