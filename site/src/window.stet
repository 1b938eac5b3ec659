// The window's width, which decides how the page is laid out.

pub var width = Window.size().0

// The style sheets change over at the same width.
pub live is_narrow = @width < 900

task follow_width {
  loop {
    await Window.wait_for(["resize"])
    @width = Window.size().0
  }
}
