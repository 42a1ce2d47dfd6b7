// A window that's scrolled down springs back when the page gets shorter, as it does when the
// colophon goes, and that would move the leaf under the pen. So the desk always reaches the
// window's foot.
import page

pub var least_desk_height = 0.0

task follow_the_window {
  loop {
    await Window.wait_for(["scroll", "resize"])
    desk = page.rect(".desk") else continue

    // The window's height is rounded, so it may be up to a pixel more.
    foot = F64(Window.size().1 + 1) - desk.y
    @least_desk_height = if desk.y < 0.0 { min(desk.height, foot) } else { 0.0 }
  }
}
