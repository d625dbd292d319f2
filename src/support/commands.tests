// Helpers for tests that run the real commands on a simulated machine, with the surveys in s/.
import server/scenarios { CommandResult, run_command, write_file }
import ../saved_surveys
import ../surveys { Survey }

pub fn run(command: Str) -> CommandResult { run_command("{command} -s s") }

pub fn save(survey: Survey) {
  write_file("s/{survey.date}.json", saved_surveys.encode(survey))
}

pub fn failure(message: Str) -> CommandResult {
  CommandResult { exit_code: 1, stderr: "grantbill: {message}\n" }
}
