// The program's state, and what each command does to it. The state says which screen and which
// dialog are up, but drawing them and reading the keys are left to the view.
import ./form { Form }
import ./grid { Row }
import ./inventory { Entry }
import ./orbit_prompt { OrbitPrompt }
import ./orbits { Orbit }
import ./plan { Plan }
import ./resource { level_text }
import ./results { Results }
import ./settled
import ./verdict { judge }

// A plan that undo or redo can bring back, with the place where it was changed.
data Version { plan: Frozen<Plan>, row: Size, slot: Size }

pub type Screen = grid | inventory

// `row` and `slot` are the cursor's place in the grid, and `entry` is its place in the inventory.
pub type App {
  pub readonly plan: Frozen<Plan>,
  pub readonly orbit: Orbit = 1,  // the one that's up
  pub readonly results: Results,
  pub readonly revision: Int = 0,  // counts the changes to the plan
  pub readonly row: Size = 0,
  pub readonly slot: Size = 0,
  pub screen: Screen = :grid,
  pub is_zoomed_out: Bool = false,
  pub shows_help: Bool = false,
  pub entry: Size = 0,
  pub notice: Text = "",  // shown until the next key
  pub form: Form? = none,
  pub orbit_prompt: OrbitPrompt? = none,
  past: List<Version> = [],
  future: List<Version> = [],
}
  // What's shown is never out of date.
  claim @results.are_for(@plan.value, @orbit)
  claim @row < grid.row_count(@plan.value) and @slot < @plan.slots.size
  // Any command that changes the plan is one step of undo, and no other touches the history.
  claim every pub method except [undo, redo] {
    if @plan == old @plan {
      @past == old @past and @future == old @future
    } else {
      plans(@past) == plans(old @past) + [old @plan] and @future.is_empty()
    }
  }
  // An edit, an undo or a redo leaves the same orbit up.
  claim every pub method except [show_orbit, step_orbit, move_to_shortage, accept_orbit_prompt] {
    @orbit == old @orbit
  }
  // Saving goes by the revision, so no change may go uncounted.
  claim every method {
    @revision > old @revision or (@revision == old @revision and @plan == old @plan)
  }

spec fn plans(versions: [Version]) -> [Frozen<Plan>] { versions.map(version => version.plan) }

pub fn App.new(take plan: Plan) -> App {
  claim result.plan.value == old plan and result.past.is_empty() and result.future.is_empty()
  claim result.orbit == 1

  results = Results.of(plan, 1)
  App { plan: Frozen.of(plan), results }
}

// The cursor stops at the edges of the grid.
pub fn App.move_to(edit self, row: Int, slot: Int) {
  @row = row.clamp(0, grid.row_count(@plan.value) - 1)
  @slot = slot.clamp(0, @plan.slots.size - 1)
}

pub fn App.move_by(edit self, rows: Int, slots: Int) { @move_to(@row + rows, @slot + slots) }

pub fn App.show_orbit(edit self, orbit: Orbit) {
  claim self == App { ..old self, orbit, results: @results }

  @orbit = orbit
  @results.show_orbit(orbit)
}

// This stops at the first orbit and at the last.
pub fn App.step_orbit(edit self, step: Int) {
  claim self == App { ..old self, orbit: @orbit, results: @results }

  if Orbit.of(@orbit + step) is some(orbit) { @show_orbit(orbit) }
}

pub fn App.move_to_shortage(edit self) {
  claim self
    == if old @results.outlook is :short(orbit, slot) {
      App { ..old self, orbit, slot, results: @results }
    } else {
      old self
    }

  :short(orbit, slot) = @results.outlook else return
  @show_orbit(orbit)
  @slot = slot
}

// Shows the orbit that was typed, and closes the prompt. If it's refused, it stays open and says
// why.
pub fn App.accept_orbit_prompt(edit self) {
  claim self == App { ..old self, orbit: @orbit, results: @results, orbit_prompt: @orbit_prompt }
  claim if @orbit_prompt is not none { @orbit == old @orbit }

  var prompt = @orbit_prompt.take() else return
  @show_orbit(prompt.orbit()) catch refusal {
    prompt.problem = refusal.message
    @orbit_prompt = prompt
  }
}

pub fn App.current_row(self) -> Row { grid.row_at(@row) }

fn App.version(self) -> Version { Version { plan: @plan, row: @row, slot: @slot } }

fn App.switch_to(edit self, take version: Version) {
  claim @plan == (old version).plan and @past == old @past and @future == old @future

  @row = min(version.row, grid.row_count(version.plan.value) - 1)
  @slot = min(version.slot, version.plan.slots.size - 1)
  @results = Results.of(version.plan.value, @orbit)
  @plan = version.plan
  @revision += 1
}

// Every edit goes through here, so each can be undone, and one that fails changes nothing.
pub fn App.change_plan<E>(edit self, change: fn(edit Plan) fails E) {
  claim if fails { self == old self }

  var changed = copy @plan.value
  change(edit changed)
  if changed == @plan.value { return }
  @past.push(@version())
  @future.clear()
  @switch_to(Version { ..@version(), plan: Frozen.of(changed) })
}

// Every plan that can be reached, oldest first. Undo and redo only move along it, by one step.
spec fn App.history(self) -> [Frozen<Plan>] { plans(@past) + [@plan] + plans(@future).reversed() }

pub fn App.undo(edit self) {
  claim @history() == (old self).history()
  claim @past.size == max(old @past.size - 1, 0)

  earlier = @past.pop() else {
    @notice = "There's nothing to undo."
    return
  }

  @future.push(Version { ..earlier, plan: @plan })
  @switch_to(earlier)
}

pub fn App.redo(edit self) {
  claim @history() == (old self).history()
  claim @future.size == max(old @future.size - 1, 0)

  later = @future.pop() else {
    @notice = "There's nothing to redo."
    return
  }

  @past.push(Version { ..later, plan: @plan })
  @switch_to(later)
}

// The harm to rule out: a slip of the finger costs work. After any change to the plan, undo brings
// back the plan from before it, and redo the one from after. This is only here to be proved.
pub fn undo_restores_the_plan(take app: App, edited: Plan) -> Bool {
  claim result

  before = copy app.plan.value
  if edited == before { return true }
  app.change_plan((edit plan) => plan = edited)
  app.undo()
  if app.plan.value != before { return false }
  app.redo()
  app.plan.value == edited
}

// Sets the cell at the cursor and moves right, so that a row can be typed in one go.
pub fn App.type_choice(edit self, choice: Size) {
  claim if choice < (old self).current_row().choice_count(old @plan.value) {
    (old self).current_row().was_set(old @plan.value, @plan.value, old @slot, choice)
  } else {
    @plan == old @plan
  }

  row = @current_row()
  slot = @slot
  if choice >= row.choices(@plan.value).size {
    @notice = "{row.title(@plan.value)} has no choice {choice}."
    return
  }

  @change_plan((edit plan) => row.choose(edit plan, slot, choice))
  @move_by(0, 1)
}

pub fn App.next_choice(edit self) {
  spec cursor = (old self).current_row()
  spec before = old @plan.value
  spec next = (cursor.choice_in(before, old @slot) + 1) % cursor.choice_count(before)
  claim cursor.was_set(before, @plan.value, old @slot, next)

  row = @current_row()
  slot = @slot
  choice = (row.choice_in(@plan.value, slot) + 1) % row.choices(@plan.value).size
  @change_plan((edit plan) => row.choose(edit plan, slot, choice))
}

pub fn App.use_settled_start(edit self) {
  claim if old @results.settled_start is some(start) {
    @results.first.start == start and judge(@results.first.value) is :repeatable
  } else {
    self == App { ..old self, notice: @notice }
  }

  claim settled.only_start_differs(old @plan.value, @plan.value)
  claim @row == old @row and @slot == old @slot

  start = @results.settled_start else {
    @notice = "There's no settled start to use."
    return
  }

  @change_plan((edit plan) => settled.set_start(edit plan, start))
  @notice = "The plan now starts with {level_text(start)}. Press u to undo that."
}

// Applies the open form and closes it. If it's refused, it stays open and says why.
pub fn App.accept_form(edit self) {
  claim if @form is not none { @plan == old @plan }
  claim @plan == old @plan
    or (old @form is some(open) and open.subject.leaves_the_rest(old @plan.value, @plan.value))

  var filled = @form.take() else return
  @change_plan((edit plan) => filled.apply(edit plan)) catch refusal {
    filled.problem = refusal.message
    @form = filled
    return
  }

  match filled.subject {
    :new_equipment => {
      @select(:equipment(@plan.equipment.size - 1))
      @notice = "Press m to give it a mode."
    }
    :new_mode(item) => @select(:mode(item, @plan.equipment[item].modes.size - 1))
    :satellite | :existing(_) => {}
  }
}

fn App.select(edit self, entry: Entry) {
  @entry = inventory.entries(@plan.value).find(entry) else panic("it has just been added")
}

pub fn App.remove(edit self, entry: Entry) {
  claim entry.was_removed(old @plan.value, @plan.value)

  @notice = "Deleted {entry.name(@plan.value)}. Press u to undo that."
  @change_plan((edit plan) => entry.remove(edit plan))
}
