// The folder that holds one edition, and where each file is in it.

pub data Desk { folder: Path }

pub fn Desk.plan_file(self) -> Path { "{@folder}/plan" }
