// A button whose click changes what's under the pointer acts only on the first click of a double
// one, since the second would land on something that she didn't aim at. A key's press has a count
// of 0, and so always acts.
pub fn is_first_click(click: PointerEvent) -> Bool { click.click_count <= 1 }
