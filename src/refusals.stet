// The reasons that a command refuses to go on, though its command line is right.
import system
import ./money { Amount, cash }

pub table Refusal   | message: LogLine {
  future_date       | "that date is in the future"
  already_surveyed  | "there's already a survey for that day. To redo it, add --replace"
  no_surveys        | "there's no survey to go by"
  grant_not_billed  | "that grant pays for nothing in that month"
  unsurveyed_end    | "there's no survey on or after that month's last day"
  already_closed    | "that month is already closed. To change its bill, use amend"
  no_such_revision  | "that month has no such revision"
  not_closed        | "that month isn't closed"
  nothing_to_amend  | "that month isn't out of date, and the amount is the same"
  grant_has_no_rows | "that grant was charged nothing in those closed months"
}

pub Refusal is Shown {
  fn text(self) -> LogLine { @message }
}

pub data OtherAmount { closed_for: Amount }

pub OtherAmount is Shown {
  fn text(self) -> LogLine {
    "that revision's amount is {system.unquoted_line(cash(@closed_for))}. For another amount, add --draft or use amend"
  }
}
