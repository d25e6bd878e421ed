// The files in the station's folder.
pub type Folder { pub readonly top: Path }

pub fn Folder.new(top: Path) -> Folder { Folder { top } }

pub fn Folder.schedule(self) -> Path { "{@top}/schedule.txt" }
pub fn Folder.pipe(self) -> Path { "{@top}/air.pcm" }
pub fn Folder.held_pipe(self) -> Path { "{@top}/.held-pipe" }
pub fn Folder.next_pipe(self) -> Path { "{@top}/.next-pipe" }
pub fn Folder.log(self) -> Path { "{@top}/aired.log" }
pub fn Folder.progress(self) -> Path { "{@top}/progress.json" }
pub fn Folder.socket(self) -> Path { "{@top}/control.sock" }
pub fn Folder.lock(self) -> Path { "{@top}/lock" }
