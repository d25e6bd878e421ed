// The files in the station's folder.
pub type Folder { pub readonly top: Path }

pub fn Folder.new(top: Path) -> Folder { Folder { top } }

pub fn Folder.schedule(self) -> Path { "{@top}/schedule.txt" }
pub fn Folder.pipe(self) -> Path { "{@top}/air.pcm" }
pub fn Folder.next_pipe(self) -> Path { "{@top}/.next-pipe" }
pub fn Folder.log(self) -> Path { "{@top}/aired.log" }
pub fn Folder.progress(self) -> Path { "{@top}/progress.json" }
pub fn Folder.socket(self) -> Path { "{@top}/control.sock" }
pub fn Folder.lock(self) -> Path { "{@top}/lock" }

// The pipes that readers have open are numbered in the order of their turns.
pub fn Folder.held_pipe(self, number: Int) -> Path {
  if number == 0 { "{@top}/.held-pipe" } else { "{@top}/.held-pipe-{number}" }
}

pub fn held_pipe_number(name: Str) -> Int? {
  if name == ".held-pipe" { return 0 }
  Int(try u32.of(try name.strip_prefix(".held-pipe-")?.parse_digits(10)))
}
