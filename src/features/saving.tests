// Writing the file that -o names.
import server/scenarios { check_all_or_nothing, check_concurrent, read_file, write_file }
import ../main { with_tool }
import ./outcomes { expect_refusal }

test "an input is never overwritten" with scenarios {
  with_tool(() => {
    before = read_file("arm")
    expect_refusal("body arm --cell 1 -o ./arm", 2, "--out is one of the inputs")
    expect read_file("arm") == before
  })
}

test "whatever fails, the output is the old file or the whole new one" with scenarios {
  with_tool(() => {
    write_file("out", "an earlier mesh")
    check_all_or_nothing("gem --cell 1 -o out")
  })
}

test "two runs that write one file act as if one ran after the other" with scenarios {
  with_tool(() => check_concurrent("gem --cell 1 -o out", "arm --cell 1 -o out"))
}
