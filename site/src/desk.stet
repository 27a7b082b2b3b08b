// The page's state: the mailing on the desk, and what follows from it.
import browser
import storage
import extra/undo
import widgets/toasts
import ./example/renewal
import ./rules/mailings { Mailing }
import ./rules/old_saves
import ./rules/reviews { Review }
import ./rules/templates { Blank, Template }

const max_undo_steps = 50
const typing_pause = 300ms
const stamp_count = 1 << 50

pub type Field = words_of(passage: Int) | title_of(passage: Int) | words_for(Blank)

// Words that have been typed, and aren't in the mailing yet.
data Typing { field: Field, text: Text }

live saved = storage.slot("mailing", renewal.mailing(), on.outside_change: forget_history())
pub var history = undo.History<Mailing>.new(max_steps: max_undo_steps)
var typing: Typing? = none
var latest_burst: Text? = none

// `respelled` says why it's called at every change, and not just on loading.
pub live mailing = old_saves.respelled(@saved.value)
pub live review = Review(@mailing)
pub live is_save_unreadable = @saved.is_unreadable

// Changes in a row with the same `burst`, such as the keys typed in one field, are one step of
// Undo. Returns false if the change was refused, and then the caller keeps whatever was typed for
// it.
pub fn change(make_change: fn(edit Mailing), burst: Text? = none) -> Bool {
  before = copy @mailing
  var after = copy before
  make_change(edit after)
  if after == before { return true }
  if not save(after) { return false }
  if burst is none or burst != @latest_burst { @history.record(before) }
  @latest_burst = burst
  true
}

// For a change that gives out row numbers, from `first_id` on.
pub fn take_in(first_id: Int, make_change: fn(edit Mailing)) -> Bool {
  stamp = Random.below(stamp_count)
  change(it => {
    make_change(edit it)
    it.stamp_intake(first_id, stamp)
  })
}

pub fn step_back() {
  var earlier = copy @mailing
  if @history.undo(edit earlier) and save(earlier) { @latest_burst = none }
}

pub fn step_forward() {
  var later = copy @mailing
  if @history.redo(edit later) and save(later) { @latest_burst = none }
}

// Refuses if another tab has saved something that this one hasn't shown, which would be lost.
fn save(next: Mailing) -> Bool {
  if not confirm_up_to_date() { return false }
  @saved.set(next)
  true
}

// If this tab has missed another's change, it catches up, says so and returns false.
pub fn confirm_up_to_date() -> Bool { confirm_unchanged(it => copy it) }

// The same, but it only objects if the missed change was to this part of the mailing.
fn confirm_unchanged<T: Equal + Owned>(part: fn(Mailing) -> T) -> Bool {
  shown = copy @mailing
  @saved.read_again()
  if @mailing == shown { return true }
  forget_history()
  if part(@mailing) == part(shown) { return true }
  toasts.show("The mailing was changed in another tab. Have a look, and try again.", kind: :warning)
  false
}

fn forget_history() {
  @history.clear()
  @latest_burst = none
}

// The closure is given the passage's position.
pub fn change_passage(id: Int, make_change: fn(edit Mailing, Size), burst: Text? = none) -> Bool {
  at = @mailing.passages.find_where(passage => passage.id == id) else return false
  change(it => make_change(edit it, at), burst: burst)
}

// Every letter is made again after an edit, which is too slow to do at each key for a long list.
pub action type_words(passage: Int, source: Text) {
  restart if running

  hold_typing(:words_of(passage), source)
  await sleep(typing_pause)
  finish_typing()
}

pub fn type_title(passage: Int, title: Text) {
  hold_typing(:title_of(passage), title)
  finish_typing()
}

// Keeps the text out of the mailing until its field or the page is left.
pub fn hold_typing(field: Field, text: Text) {
  if @typing?.field != field { finish_typing() }
  @typing = Typing { field, text }
}

pub fn text_in(field: Field) -> Text? {
  if @typing is some(typing) and typing.field == field {
    typing.text
  } else {
    saved_text(field, @mailing)
  }
}

fn saved_text(field: Field, kept: Mailing) -> Text? {
  match field {
    :words_of(passage) => kept.passage(passage)?.template.source
    :title_of(passage) => kept.passage(passage)?.title
    :words_for(blank) => if kept.mapping.source(blank) is some(:fixed(words)) {
      words
    } else {
      none
    }
  }
}

// A field doesn't lose the focus at a reload, and a phone may end a hidden tab without warning.
task save_before_leaving {
  window.on_pagehide(_ => finish_typing())
  document.on_visibilitychange(_ => finish_typing())
  await until false
}

// What's typed after coming back to a field is another step of Undo.
pub fn leave_field() {
  finish_typing()
  @latest_burst = none
}

fn finish_typing() {
  Typing { field, text } = @typing.take() else return

  // There's no button to press again, so the text goes in on top of a missed change to anything
  // else.
  if not confirm_unchanged(it => saved_text(field, it)) { return }
  _ = match field {
    :words_of(id) => change_passage(
      id,
      (it, at) => it.edit_passage(at, Template(text), copy it.passages[at].condition),
      burst: "words {id}",
    )
    :title_of(id) =>
      change_passage(id, (it, at) => it.rename_passage(at, text), burst: "title {id}")
    :words_for(blank) => change(it => it.map_blank(blank, :fixed(text.trim())))
  }
}

// The closure is given the member's position.
pub fn change_member(id: Int, make_change: fn(edit Mailing, Size)) -> Bool {
  at = @mailing.members.find_where(member => member.id == id) else return false
  change(it => make_change(edit it, at))
}
