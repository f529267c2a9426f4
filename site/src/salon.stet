// Who is in the chair, and what has been done to their hair.
import extra/undo { History }
import ./drag
import ./links
import ./progress
import ./rules/customer { Customer }
import ./rules/customers { customers }
import ./rules/ids { customer_with_id, id_of }
import ./rules/placing { put_near }
import ./rules/roller { Roller }
import ./rules/setting { Setting }
import ./rules/visit { SavedVisit, Verdict, Visit }
import ./rules/wording { explain }
import ./sound

const drying_time = 1700ms

pub var customer = first_customer()

// This has any change that's being previewed, so during a drag it follows the roller.
pub var visit = resumed(@customer)

// The setting as it was before any change that's being previewed, and the ones before that.
var kept = copy @visit.setting
var history = History<Setting>.new()

// The index of the roller that the tools work on.
pub var selected: Size? = none

// Whether the mirror shows the curls as they're being set.
pub var is_peeking = false

// The lock that the mirror shows alone.
pub var close_look: Size? = none

// Why the latest thing that the player tried was refused.
pub var notice = ""

pub live setting = @visit.setting
pub live is_in_studio = @customer.origin == :studio
pub live is_drying = dry.running
pub live is_finished = @visit.is_finished()
pub live can_edit = not @is_drying and not @is_finished
pub live can_undo = @can_edit and @history.can_undo()
pub live can_redo = @can_edit and @history.can_redo()
pub live can_dry = @can_edit and not @is_in_studio and not @visit.is_all_dry()

// Nothing else may change the rollers during a drag, under the dryer or once the style is made.
pub live is_busy = drag.is_under_way or not @can_edit

pub live verdicts = verdicts_on(@visit)

// The visit without any change that's being previewed. Words go by this, since a line more or less
// during a drag would push a lock from under the pointer.
pub live settled = {
  var before = copy @visit
  before.set(@kept)
  before
}

pub live settled_verdicts = verdicts_on(@settled)

fn verdicts_on(visit: Visit) -> List<Verdict> {
  List.filled_by(visit.lock_count(), lock => visit.verdict(lock))
}

pub live next_customer = if @customer.origin is :walk_in(walk_in) {
  progress.next_in_line(walk_in.level)
} else {
  next_in_book() else progress.next_in_line(:tricky)
}

// The next of the nine customers who has no stars yet.
fn next_in_book() -> Customer? {
  after = customers.find_where(it => id_of(it) == id_of(@customer)).map(it => it + 1) else 0
  in_turn = customers[after..] + customers[..after]
  in_turn.first_where(it => progress.best_stars(id_of(it)) == 0)
}

fn first_customer() -> Customer {
  if links.linked_customer() is some(linked) { return linked }
  customer_with_id(progress.last_seated()) else customers[0]
}

// A dare or a walk-in counts as seated as soon as her link is opened, even if no roller is touched.
task remember_link {
  if links.linked_customer() is some(linked) { progress.save_linked(id_of(linked)) }
}

// The studio has no picture to judge by, so only its rollers are taken from what's saved.
fn resumed(customer: Customer) -> Visit {
  saved = progress.saved_visit(id_of(customer)) else SavedVisit {}
  Visit(
    customer.style,
    saved: if customer.origin == :studio { SavedVisit { rollers: saved.rollers } } else { saved },
  )
}

fn save() { progress.save(id_of(@customer), @visit) }

// Brings a customer to the chair, with the rollers that they were left in.
pub fn seat(customer: Customer) {
  links.forget_link()
  @close_look = none
  begin(customer, resumed(customer))
  save()
}

pub fn start_over() {
  begin(copy @customer, Visit(@customer.style))
  save()
}

// Another tab may have the same customer. This one takes up what that one saves, so as never to
// save over it. If the storage has been cleared, what's in the chair is all that's left.
task follow_other_tabs {
  restart on progress.saved_visit(id_of(@customer))

  if progress.saved_visit(id_of(@customer)) is none { return }
  saved = resumed(@customer)
  if saved != @settled { begin(copy @customer, saved) }
}

fn begin(customer: Customer, visit: Visit) {
  drag.cancel()
  dry.stop()
  @customer = customer
  @visit = visit
  @kept = visit.setting
  @history.clear()
  @is_peeking = false
  select(none)
}

pub fn select(index: Size?) {
  @selected = index
  @notice = ""
}

// Shows a change that may yet be called off, as it may during a drag.
fn preview(setting: Setting, selected: Size?) {
  @visit.set(setting)
  select(selected)
}

// Previews the kept rollers with this one as near to `aim` as it will go, either as a new one or in
// place of the one at `index`.
pub fn preview_placing(index: Size?, roller: Roller, aim: Int) {
  var placed = copy @kept
  put_near(edit placed, index, roller, aim) catch refusal {
    drop_preview(index)
    return refuse(explain(refusal))
  }

  preview(placed, index else @kept.rollers.size)
}

pub fn drop_preview(selected: Size?) { preview(copy @kept, selected) }

// Keeps whatever has been previewed, as one step for Undo.
pub fn keep() {
  if @visit.setting == @kept { return }
  @history.record(replace(edit @kept, @visit.setting))
  save()
  sound.click()
}

pub fn set(setting: Setting, selected: Size?) {
  preview(setting, selected)
  keep()
}

pub fn undo() {
  if not @is_busy and @history.undo(edit @kept) { return_to_kept() }
}

pub fn redo() {
  if not @is_busy and @history.redo(edit @kept) { return_to_kept() }
}

// The selection stays only if the same rollers are still in.
fn return_to_kept() {
  has_same_rollers = @kept.rollers.map(it => it.lock) == @setting.rollers.map(it => it.lock)
  drop_preview(if has_same_rollers { @selected } else { none })
  save()
}

pub fn toggle_peek() {
  if @is_busy { return }
  @is_peeking = not @is_peeking
  @visit.peek()
  save()
}

pub fn toggle_close_look(lock: Size) {
  @close_look = if @close_look == some(lock) { none } else { lock }
}

pub fn refuse(reason: Str) { @notice = reason }

pub action dry() {
  skip if running

  if @is_in_studio or @visit.is_all_dry() or drag.is_under_way { return }
  select(none)
  @close_look = none
  sound.hum(drying_time)
  await sleep(drying_time)
  @visit.dry()
  save()
  sound.boing()
  if @is_finished { sound.fanfare() }
}
