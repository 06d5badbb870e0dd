// The folder appears whole or not at all.
import server/scenarios {
  check_all_or_nothing, check_concurrent, read_file_bytes, run_command, write_file,
}
import ../main { expect_refusal, with_inputs }
import ./samples { three_pages }

test "a folder that exists is left alone" with scenarios {
  with_inputs(three_pages(), "1,0,0,9,9,0,A", command => {
    write_file("out/notes", "mine")
    expect_refusal(run_command(command), "out: it already exists")
    expect read_file_bytes("out/notes") == "mine".bytes
  })
}

test "whatever fails, the folder is whole or missing" with scenarios {
  with_inputs(three_pages(), "2,20,20,200,40,3,B6", command => check_all_or_nothing(command))
}

test "whatever fails, a folder with parts is whole or missing" with scenarios {
  set_time_limit(120s)
  with_inputs(
    three_pages(),
    "2,20,20,200,40,3,B6",
    command => check_all_or_nothing("{command} --pdf --max-bytes 5000"),
  )
}

test "two runs into one folder don't mix their pages" with scenarios {
  with_inputs(three_pages(), "1,20,20,200,40,3,B6", command => {
    check_concurrent(command, "-b boxes.csv -o out b.pbm", busy: ["busy"])
  })
}
