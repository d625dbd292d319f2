// Chooses what `bill` and `daily` print: a closed month's revision, or a draft.
import cli
import ./closing
import ./drafts { Draft }
import ./history { History }
import ./revisions { Revision }
import ./timeline { Timeline }

pub type Edition =
  | draft(Timeline)
  | latest(Revision)    // which is checked against the surveys
  | numbered(Revision)  // which was asked for by --revision

pub fn load(history: History, draft: Draft, asks_for_draft: Bool, number: Int?) -> Edition {
  if number is not none and (asks_for_draft or draft.as_of is not none) {
    fail cli.invalid("grantbill", "--revision can't go with --draft or --as-of")
  }

  if number is not none and draft.fallback is not none {
    fail cli.invalid("grantbill", "--revision can't go with --fallback")
  }

  is_draft = asks_for_draft or draft.as_of is not none or draft.fallback is not none
  if not is_draft and closing.find_revision(history, draft.month, number) is some(revision) {
    return if number is none { :latest(revision) } else { :numbered(revision) }
  }

  :draft(draft.timeline(history))
}
