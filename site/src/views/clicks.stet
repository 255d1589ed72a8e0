// When a click removes a row, the next slides under the pointer, and gets the rest of a double click.
pub fn is_first_click(click: PointerEvent) -> Bool { click.click_count <= 1 }
