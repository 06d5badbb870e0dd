// Runs the real main on a simulated machine. The tests that use this are in command/, by topic.
import server/scenarios { CommandResult, read_file_bytes, write_file }
import ./bitmap { Bitmap }
import ./pbm

pub const heading = "page,x,y,width,height,angle,code\n"

// Runs a scene on a machine that has these scans, as a.pbm, b.pbm and so on, and these rows in
// boxes.csv. The scene is given the command that burns them into out/.
pub fn with_inputs(scans: [List<Bitmap>], rows: Str, scene: fn(Str)) {
  scenarios.run(main, autostart: false, () => {
    var command = "--boxes boxes.csv --out out"
    for at, pages in scans {
      name = "{Char(u8('a' + at))}.pbm"
      write_file(name, pages.flat_map(page => pbm.encode(page)))
      command.add(" {name}")
    }

    write_file("boxes.csv", "{heading}{rows}")
    scene(command)
  })
}

// How a run ends if it prints this summary, and these lines about its parts.
pub fn finished(summary: Str, part_lines: Str = "") -> CommandResult {
  exit_code = if summary.ends_with(" 0 to check") { 0 } else { 1 }
  CommandResult { exit_code, stdout: "{summary}\n{part_lines}" }
}

pub fn expect_refusal(result: CommandResult, message: Str) {
  expect result == CommandResult { exit_code: 2, stderr: "redact: {message}\n" }
  expect read_file_bytes("out/pages/0001.pbm") is none
  expect read_file_bytes("out/filing/0001.pdf") is none
}
