// Saves whose answers never came. The next press is often stopped as a clash, even with its own
// earlier try, and the usual words for that would say that nothing was saved.
import calls { CallError }
import json { Json }
import notices
import storage
import widgets/toasts

// The tries that may have been saved, each as what it was about, such as "line 3". It isn't a set:
// a subject is listed once for each try, and the latest press is last. It outlasts a closed form or
// tab.
data Doubts { tries: List<Text> = [] }
Doubts is Json { tries as "subjects" }

fn Doubts.add_try(edit self, subject: Text) { @tries.push(subject) }

// A refusal says nothing of the subject's other tries.
fn Doubts.drop_one_try(edit self, subject: Text) {
  if @tries.find(subject) is some(at) { _ = @tries.remove(at) }
}

fn Doubts.drop_all_tries(edit self, subject: Text) { @tries.retain(other => other != subject) }

fn Doubts.is_latest_a_repeat(self) -> Bool {
  latest = @tries.last() else return false
  @tries.count(it => it == latest) > 1
}

test "the tries that an earlier release kept in a browser are read, with their repeats and order" {
  var kept = json.decode<Doubts>(`{"subjects":["line 3","town","line 3"]}`)
  expect kept.is_latest_a_repeat()
  kept.drop_one_try("line 3")
  expect kept.tries == ["town", "line 3"] and not kept.is_latest_a_repeat()
}

live doubts = storage.slot("unanswered", Doubts {}, shows_notice: false)

fn is_in_doubt(subject: Text) -> Bool { @doubts.value.tries.has(subject) }

fn warning() -> CallError {
  calls.invalid("Your earlier try may have been saved. Please check, and try again if you need to.")
}

// Makes a save. Its subject is in doubt until it's refused, or it or another one goes through. In
// an outage it may wait behind an earlier try, whose answer ends the doubt just before its own.
pub fn save<T: Owned>(subject: Text, call: fn() -> T fails CallError) -> T fails CallError {
  was_in_doubt = is_in_doubt(subject)
  @doubts.change(it => it.add_try(subject))
  result = await call() catch error {
    if error.kind is :uncertain | :failed {
      if not is_in_doubt(subject) { @doubts.change(it => it.add_try(subject)) }
      fail error
    }

    @doubts.change(it => it.drop_one_try(subject))
    says_not_saved = error.code == "changed_elsewhere" or error.kind is :unreachable
    fail if says_not_saved and (was_in_doubt or is_in_doubt(subject)) { warning() } else { error }
  }

  @doubts.change(it => it.drop_all_tries(subject))
  result
}

// After a reload or in a new tab, Stet reports on the last press alone, which may have repeated one
// that was saved.
task reword_report {
  restart on notices.all

  report =
    notices.all.first_where(it => it.text.contains("wasn't saved before you left")) else return
  if @doubts.value.is_latest_a_repeat() {
    report.choose(:dismiss)
    toasts.show(warning().message, kind: :warning, duration: 0s)
  }
}

// For a form that edits a draft of `saved`. If that has changed, Stet stops the next press in its
// own words, which no `catch` sees. So while in doubt, the form starts afresh with the warning.
//
// Only a form's own handler can reset it or read it, so each has this `on.submit`, in which `save`
// calls `send`. A form that leaves out a step panics or stays open, at its first press.
//
//     if @tries.must_start_afresh() { form.reset() } else { await save(form) }
//     await @tries.finish()
pub helper editing<T: Owned + Copy + Equal>(subject: Text, saved: T, on.saved) {
  var last_shown = copy saved
  var has_changed = false
  var is_afresh: Bool? = none  // It's none until the form has asked.

  task watch {
    restart on saved

    if saved != @last_shown and is_in_doubt(subject) { @has_changed = true }
    @last_shown = copy saved
  }

  // It's true once for each such change.
  pub fn must_start_afresh() -> Bool {
    @is_afresh = replace(edit @has_changed, false) and is_in_doubt(subject)
    @is_afresh == true
  }

  pub fn send(call: fn() fails CallError) {
    if @is_afresh != false {
      panic("a form only sends once must_start_afresh has said no")
    }

    await save(subject, () => await call())
  }

  // Ends a press, with the warning if it started the form afresh.
  pub fn finish() {
    if @is_afresh == true { fail warning() }
    await on.saved()
  }
}
