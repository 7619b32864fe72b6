// A blank grid, for tests to draw on.
pub fn filled<T: Plain>(width: Size, height: Size, value: T) -> Grid<T> {
  Grid { width, rows: List.filled(height, List.filled(width, value)) }
}
