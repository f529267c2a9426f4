// Who is in the chair, and what has been done to their hair.
import ./rules/customers { Customer, customers }
import ./rules/setting { Setting }
import ./rules/visit { Visit }

const drying_time = 1700ms

pub var customer: Customer = customers[0]
pub var visit = Visit(customers[0].style)

// The index of the roller that the tools work on.
pub var selected: Size? = none

// Why the latest thing that the player tried was refused.
pub var notice = ""

pub live setting = @visit.setting
pub live verdicts = List.filled_by(@visit.lock_count(), lock => @visit.verdict(lock))
pub live is_drying = dry.running
pub live is_finished = @visit.is_finished()
pub live can_edit = not @is_drying and not @is_finished
pub live can_dry = @can_edit and not @visit.is_all_dry()

pub fn select(index: Size?) {
  @selected = index
  @notice = ""
}

pub fn set(setting: Setting, selected: Size?) {
  @visit.set(setting)
  select(selected)
}

pub fn refuse(reason: Str) { @notice = reason }

pub action dry() {
  skip if running

  if @visit.is_all_dry() { return }
  select(none)
  await sleep(drying_time)
  @visit.dry()
}
