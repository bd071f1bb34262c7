// history.json isn't harmed by a crash or by two commands at once, nor overwritten once it's
// damaged.
import server/scenarios {
  check_all_or_nothing, check_concurrent, read_file, run_command, write_file,
}
import ../main { output_of, shop, with_factors }

test "a damaged history is reported, and left as it is" with scenarios {
  with_factors(shop, () => {
    damaged = each(
      "",
      `{"assignments": [`,
      `{"assignment": []}`,
      `{"assignments": [{"setup": {}, "date": "2023-02-29"}]}`,
    )
    write_file("history.json", damaged)
    result = run_command(each("plan", "status"))
    expect result.exit_code == 1 and result.stderr.starts_with("pairplan: history.json: ")
    expect read_file("history.json") == damaged
  })
}

table Concurrent | arguments: Str {
  plan           | "plan -n 3"
  pass           | "record --passed 1"
  block          | "record --blocked 1-2"
  status         | "status"
  change         | "changed checkout"
}

test "two commands at once act as if one ran after the other" (
  first: Concurrent,
  second: Concurrent,
) with scenarios {
  with_factors(shop, () => {
    _ = output_of("plan -n 2")
    check_concurrent(first.arguments, second.arguments)
  })
}

test "whatever fails, the history is the old one or the new one" with scenarios {
  with_factors(shop, () => {
    _ = output_of("plan -n 2")
    check_all_or_nothing(each("plan -n 3", "record --passed 1 --failed 2", "changed device"))
  })
}
