// When a click removes a row, the next slides under the pointer, and would get a second click.
pub fn is_first_click(click: PointerEvent) -> Bool { click.click_count <= 1 }
