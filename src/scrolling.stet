// Returns the first item to show and the one after the last, when there's room for only some of
// them. The selected one is kept near the middle.
pub fn window(count: Size, selected: Size, room: Size) -> (Size, Size) {
  claim result.1 <= count and result.1 - result.0 == min(count, room)
  claim if selected < count and room > 0 { result.0 <= selected < result.1 }

  shown = min(count, room)
  first = (selected - shown / 2).clamp(0, count - shown)
  (first, first + shown)
}
