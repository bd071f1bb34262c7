// Runs the commands that README.md shows after a `$`, in order.
import server/scenarios
import ../helpers { shopping_app }
import ../main { output_of, with_factors }

const readme: [u8] = embed "../../README.md"

test "the everyday cycle prints what README.md shows" with scenarios {
  text = readme.utf8_lossy()
  examples = text.split_text("    $ pairplan ").list()[1..]
  expect examples.size > 0
  with_factors(
    shopping_app(),
    () => for example in examples {
      lines = example.lines()
      end = lines[1..].find_where(line => not line.is_empty() and not line.starts_with("    "))
      shown = lines[1..].first_items(end else lines.size).map(line => line.trim_prefix("    "))
      expected = shown.join("\n")
      output = output_of(lines[0])
      match expected.trim_end().strip_suffix("...") {
        some(start) => expect output.starts_with(start)
        none => expect output.trim_end() == expected.trim_end()
      }
    },
  )
}
