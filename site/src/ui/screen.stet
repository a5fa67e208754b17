// Whether the window is too short to have the buttons under the inn, as on a sideways phone, or too
// narrow to show all of the inn, as on an upright one.

// With the buttons underneath, a narrow window shrinks the bubbles' lettering, and a short one
// leaves a button or "Ask for a table" below the screen. The narrower it is, the more the words
// wrap. The first width is the one in stage.css, and the rest were found by measuring.
const cramped_shapes = [
  "(orientation: landscape) and (width <= 791px)",
  "(orientation: landscape) and (width <= 1000px) and (height <= 540px)",
  "(orientation: landscape) and (width <= 1013px) and (height <= 537px)",
  "(orientation: landscape) and (width <= 1184px) and (height <= 509px)",
  "(orientation: landscape) and (height <= 483px)",
].join(", ")

// In these, stage.css makes the inn two windows wide.
const narrow_shapes = "(width <= 640px)"

pub var is_sideways = Window.matches_media(cramped_shapes)
var is_narrow = Window.matches_media(narrow_shapes)

pub live is_close_up = @is_sideways or @is_narrow

task follow_the_window {
  loop {
    await Window.wait_for(["resize"])
    @is_sideways = Window.matches_media(cramped_shapes)
    @is_narrow = Window.matches_media(narrow_shapes)
  }
}
