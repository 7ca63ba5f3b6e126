import pour { PictureError }
import ./helpers { scene }

test "a long first row over many short ones is refused, without making room for them all" {
  expect scene(".".repeat(1_000_000) + "\n".repeat(1_000_000)) fails PictureError.uneven_row(1)
}
