// The folder that holds one edition, and where each file is in it.
import io
import ./edition { Attempt }
import ./folders
import ./rehearsal { Crash }

pub data Desk { folder: Path, rehearsed_crash: Crash = Crash {} }

pub fn Desk.plan_file(self) -> Path { "{@folder}/plan" }
pub fn Desk.lock_file(self) -> Path { "{@folder}/.edition/lock" }
pub fn Desk.journal_file(self) -> Path { "{@folder}/.edition/journal" }
pub fn Desk.output_folder(self) -> Path { "{@folder}/.edition/output" }

pub fn Desk.output_file(self, attempt: Attempt) -> Path {
  prefix = attempt.entry.map(number => number.zero_pad(4)) else "preview"
  "{@output_folder()}/{prefix}.{attempt.step}.{attempt.work.name}.log"
}

// An empty file, which shows that the journal has had that entry.
pub fn Desk.receipt_file(self, entry: Size) -> Path {
  "{@output_folder()}/{entry.zero_pad(4)}.decision"
}

// The number of the journal entry that a receipt's or an output file's name begins with.
pub fn entry_of_output(file_name: Str) -> Int? { file_name.cut('.').0.to_int() }

// Fails if the path no longer leads to the folder that the attempt was announced in.
pub fn Desk.open_folder(self, attempt: Attempt) -> io.File {
  folders.reopen(@folder, attempt.folder else panic("a ticket always has its folder"))
}
