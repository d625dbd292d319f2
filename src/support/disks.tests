// Helpers for tests that survey the folder lab/ on a fake disk.
import system { FakeDisk }
import unix { FileInfo }
import ../scan { Storage }
import ../surveys { Survey }
import ./helpers { date }

pub fn lab_disk() -> FakeDisk {
  var disk = FakeDisk.new()
  disk.write_file("lab/a/.grant", "A 2026-01-01 2026-12-31")
  disk.write_file("lab/data/set/one", List.filled(8192, u8(1)))
  disk.write_file("lab/data/set/two", List.filled(4096, u8(1)))
  disk
}

pub fn survey_lab(source: Survey? = none, crosses_mounts: Bool = false) -> Survey {
  scan.run(Storage { root: "lab", crosses_mounts }, date("2026-01-01"), source).survey
}

pub fn survey_on(day: Str, source: Survey? = none) -> Survey {
  scan.run(Storage { root: "lab" }, date(day), source).survey
}

pub fn answer_birth(created: Int?) {
  FileInfo.id_of.answer_next(:ok(unix.FileIdentity { mount: 1, created }))
}
