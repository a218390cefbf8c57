// Ends all of an editor's unsaved changes to an office at once. Stet may keep several drafts of one
// form: one for each tab, and any that it couldn't put back. By itself it only ends one of them.
import browser
import drafts { Summary }
import json { Json }
import storage

// How often an office's unsaved changes have been ended, and the drafts that it had last time.
data Ended { count: Int, draft_ids: List<Text> }

Ended is Json

// By office id. The editor's tabs share it, and it outlasts a sign-out, as their drafts do.
live ended = storage.slot("ended-hours", Map<Text, Ended>(), area: :unsent, shows_notice: false)

pub fn end(office_id: Str) {
  (count, draft_ids) = (times_ended(office_id) + 1, ids_in(drafts.all, office_id))
  @ended.change(all => all[office_id] = Ended { count, draft_ids })
}

fn times_ended(office_id: Str) -> Int { @ended.value.get(office_id)?.count else 0 }

// Without this, a form in another tab would lose its draft and keep what's in its fields.
pub fn reset_at_each_end(hours_form: HTMLFormElement, office_id: Str) {
  loop {
    count = times_ended(office_id)
    await until times_ended(office_id) != count
    await hours_form.reset()
  }
}

// A draft can't be discarded while it's being sent, so this tries again whenever one changes.
task discard_ended {
  restart on drafts.all, @ended.value

  for draft in copy drafts.all {
    if @ended.value.any((_, it) => it.draft_ids.has(draft.id)) { drafts.discard(draft) }
  }
}

var before_press: List<Summary> = []

// Stet's Discard takes no handler, so this looks for a press in its messages that leaves an office
// with fewer drafts. It counts them, since "Continue here" gives one a new id.
task end_at_discard {
  document.on_click(event => {
    is_in_message = event.target?.as<Element>()?.closest(".draft") is not none
    @before_press = if is_in_message { copy drafts.all } else { [] }
  }, capture: true)

  document.on_click(_ => {
    for id in Set.of(@before_press.filter_map(office_of)) {
      if ids_in(drafts.all, id).size < ids_in(@before_press, id).size { end(id) }
    }
  })
}

// The drafts that were in storage when the page opened, as Stet first listed them. It lists each as
// `:editing` until it has looked at it, whether or not the draft had been sent.
var stored_at_load = copy drafts.all

// The drafts that an earlier page may have sent, as of the last change to `drafts.all`.
var maybe_sent: List<Summary> = []

// If a page closes before its save is answered, the next one asks the server, and Stet drops the
// draft if it was saved. So when one of `maybe_sent` disappears, that counts as a save. The answer
// can come before the draft is ever listed as `:checking`, so one that's still listed just as it
// was at load is watched too.
task end_after_unanswered_save {
  restart on drafts.all

  for draft in copy @maybe_sent {
    if not drafts.all.any(it => it.id == draft.id) and office_of(draft) is some(id) { end(id) }
  }

  @maybe_sent =
    drafts.all.filter(it => @stored_at_load.has(it) or it.status is :checking | :may_be_saved)
}

fn ids_in(all: [Summary], office_id: Str) -> List<Text> {
  all.filter(it => office_of(it) == office_id).map(it => copy it.id)
}

fn office_of(draft: Summary) -> Text? {
  ["", "offices", id, "hours", ..] = draft.path.split('/').list() else return none
  Text(id)
}
