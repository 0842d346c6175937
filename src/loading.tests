import ./main { loaded_fleet, run_and_quit }
import ./samples

with Env = main.env_with_examples(), Fs, Disk, FileInfo, FileControl = main.disk_with_examples()

test "a mistake is reported with its file and line" {
  run_as_written()
  Fs.files["travel.txt"] = copy "lan = fitted\nlogo = maybe".bytes
  outcome = run_and_quit()
  expect outcome.exit_code == 1
  expect outcome.errors == ["setup-options: travel.txt:2: `logo` has to be one of off, on"]
}

test "a byte that isn't UTF-8 is reported with its line" {
  run_as_written()
  Fs.files["menus.txt"] = concat(["menu \"Fan\"\n  action \"Start at 60 ", [0xb0], "C\""])
  outcome = run_and_quit()
  expect outcome.exit_code == 1
  expect outcome.errors == ["setup-options: menus.txt:2: this line isn't UTF-8 text"]
}

test "whatever bytes a file is refused for, it's told which line has them" (
  noise: List<u8>,
  place: u8,
  is_comment: Bool,
) {
  run_as_written()
  (name, text) = each(("menus.txt", samples.menus), ("travel.txt", samples.travel))
  lines = text.lines()
  at = place % (lines.size + 1)
  line = concat([if is_comment { "#" } else { "!" }, noise.filter(byte => byte != '\n')])
  before = lines[..at].map(kept => "{kept}\n").join("")
  Fs.files[name] = concat([before, line, "\n", lines[at..].join("\n")])

  _ = loaded_fleet() catch BadFile(e) {
    expect e.message.starts_with("{name}:{at + 1}: ")
    return
  }

  expect is_comment and line.utf8() is not none
}

test "a file that's missing is reported" {
  run_as_written()
  Env.arguments = ["menus.txt", "nowhere.txt"]
  outcome = run_and_quit()
  expect outcome.exit_code == 1
  expect outcome.errors == ["setup-options: nowhere.txt: no such file or folder"]
}
