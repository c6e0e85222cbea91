// What's asked before anything is taken out of the logbook. app.stet claims that nothing goes
// without a yes.
import widgets/dialog
import ../rules/logbook { Entry }
import ../rules/wording
import ../saved_logbook

// `name` is what the entry's row is called now. Another tab may renumber the rows before the answer
// comes, so it's the entry that's kept hold of.
pub action ask_to_remove(entry: Entry, name: Text) {
  skip if running

  if await confirm_removal(entry, name) { saved_logbook.remove(entry) }
}

pub fn confirm_removal(entry: Entry, name: Str) -> Bool {
  await dialog.confirm(
    "Remove {name}, {wording.at_time(entry.doors)}?",
    detail: "This can’t be undone. Remove a ride because it was spoiled, and never for its result.",
    accept: "Remove it",
    decline: "Keep it",
    is_destructive: true,
  )
}

pub action ask_to_clear() {
  skip if running

  if await dialog.confirm(
    "Clear your logbook?",
    detail: "This can’t be undone.",
    accept: "Clear it",
    decline: "Keep it",
    is_destructive: true,
  ) {
    saved_logbook.clear()
  }
}
