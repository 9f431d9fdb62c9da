// The driver. It takes a data folder, and answers each line of standard input.
import io

fn main() -> u8 {
  [_folder] = Env.args() else return io.report(2, "usage: labels FOLDER")
  0
}
