// The street that's being played, and everything that the player can do to it.
import router
import extra/undo as history
import ./notebook
import ./rules/balance { standing_at }
import ./rules/hint { Hint, find_hint }
import ./rules/ledger { Ledger }
import ./rules/loops { find_loop }
import ./rules/outlook
import ./rules/sheet { Sheet }
import ./rules/street { Flow }
import ./rules/worksheet { Range, Worksheet }
import ./town/places { Place }

// A range that's being pencilled on the selected pipe. It has the end that's been given, if any,
// and the sign that an arrow key has chosen for digits.
pub data Stroke { first: Flow? = none, sign: Flow? = none }

// Something that the player does to the sheet.
type Move =
  | write(Size, Flow?)
  | pencil(Size, Range?)
  | turn_hydrant(Size)
  | take_hint(Hint)
  | start_over
  | undo
  | redo

live addressed = Place.from_slug(router.query("street") else "")

pub var place = @addressed else notebook.latest else Place.stop(0)
var puzzle = @place.load()

// The worksheet as the player left it, which is what's saved and undone.
var own_work = notebook.work_for(@place, @puzzle.street)
var steps = history.History<Worksheet>.new()
pub var selected: Size? = none
pub var stroke: Stroke? = none
var circled: List<Size> = []
pub var hint: Hint? = none
pub var is_hint_explained = false

// This goes up whenever a note is called up or put away, even one that's already on show.
pub var notes_called = 0

pub live street = @puzzle.street
pub live is_solved = @puzzle.is_solved_by(@own_work.sheet)

// What the page draws. That's the player's own until it's solved, when unmarked hydrants show shut.
pub live shown_sheet = @puzzle.as_shown(@own_work.sheet)
pub live shown_work = Worksheet { ..@own_work, sheet: @shown_sheet }

pub live standings =
  List.filled_by(@street.junctions.size, j => standing_at(@street, @shown_sheet, j))

pub live looping_pipes = find_loop(@street, @shown_work.currents()) else []
pub live circle = List.filled_by(@street.junctions.size, junction => @circled.has(junction))
pub live open_hydrants = @street.all_junctions().filter(j => @shown_sheet.marks[j] == :open)
pub live is_untouched = @shown_work == Worksheet(Sheet(@street))
pub live can_undo = @steps.can_undo()
pub live can_redo = @steps.can_redo()
pub live totals = Ledger.of(@street, @shown_sheet, @circle)
pub live narrowed_inflow = outlook.narrowed_inflow(@street, @shown_work, @circle)
pub live can_balance = outlook.can_balance(@street, @shown_work, @circle)

// What the browser has for this street. It differs from `own_work` once another tab has moved.
live saved_work = notebook.work_for(@place, @street)

// The proofs in rules/ only help if the page hands them the right values, so page tests check these
// after every event.
tested claim @shown_work.fits(@street)
tested claim if @stroke is not none { @selected is not none }
tested claim if @hint is not none { @hint == find_hint(@puzzle, @shown_work) }
tested claim if @hint is some(:step(step) | :wrongly_shut(_, step)) { @circle == step.group }
tested claim @totals.drawn == @street.draw * @open_hydrants.count(junction => @circle[junction])

tested claim @totals.unmarked
  == @circled.count(junction => @shown_sheet.marks[junction] == :unmarked)

tested claim @is_solved
  == (@shown_sheet.flows == @puzzle.answer.flows
    and @open_hydrants == @street.all_junctions().filter(j => @puzzle.answer.marks[j] == :open))

tested claim @is_solved
  == (@standings.all(standing => standing == :balanced) and @looping_pipes.is_empty())

// Only a mistake can light a loop, or leave a boundary unable to balance.
tested claim (@can_balance and @looping_pipes.is_empty())
  or find_hint(@puzzle, @shown_work) is some(:wrong_pipe(_) | :wrong_range(_))
  or any j, mark in @shown_sheet.marks { mark != :unmarked and mark != @puzzle.answer.marks[j] }

task follow_address {
  restart on @addressed

  match @addressed {
    some(next) => if next != @place { go_to(next) }
    none => router.replace("?street={@place.slug()}")
  }
}

task follow_save {
  restart on @saved_work

  read_save()
}

fn read_save() {
  notebook.read_again()
  if @saved_work != @own_work { catch_up() }
  tick_earlier_save()
}

// Takes in what another tab has saved. The highlight is kept, or the keys would go to another pipe.
// So is a range that's half made, or its other end would be written on the pipe.
fn catch_up() {
  begin_with_saved()
  if @is_solved { put_away() } else { put_away_all_but_pad() }
}

// A sheet that was saved when every hydrant had to be marked can be solved and have no tick.
fn tick_earlier_save() {
  if @is_solved and not notebook.has_solved(@place) { notebook.tick(@place) }
}

// These vars change together, so that the page never draws one street with another's sheet.
fn go_to(take next: Place) {
  @place = next
  @puzzle = @place.load()
  begin_with_saved()
  put_away()
}

// The history is dropped, or Undo would erase the work that was saved.
fn begin_with_saved() {
  @own_work = @saved_work
  @steps.clear()
}

fn play(move: Move) {
  read_save()
  make(move)
}

fn make(move: Move) {
  if not change_and_save(move) { return }
  @hint = none
  @stroke = none
  if @is_solved { put_away() }
}

// Every change that the player makes to the sheet comes through here. It returns false, and saves
// nothing, if the move leaves the sheet as it was.
fn change_and_save(move: Move) -> Bool {
  // A solved street takes no more writing, so that a stray tap can't spoil it.
  if @is_solved and move is not :undo | :redo | :start_over { return false }
  var next = @own_work
  match move {
    :write(pipe, flow) => next.sheet.write(@street, pipe, flow)
    :pencil(pipe, range) => next.pencil(@street, pipe, range)
    :turn_hydrant(junction) => next.sheet.turn_hydrant(@street, junction)
    :take_hint(taken) => next = taken.taken(next)
    :start_over => next = Worksheet(Sheet(@street))
    :undo => @steps.undo(edit next)
    :redo => @steps.redo(edit next)
  }

  if next == @own_work { return false }
  if move is not :undo | :redo { @steps.record(@own_work) }
  @own_work = next
  notebook.keep(@place, @own_work, @is_solved)
  true
}

pub fn put_away() {
  put_away_all_but_pad()
  deselect()
}

fn put_away_all_but_pad() {
  @circled = []
  @hint = none
  @notes_called += 1
}

pub fn draw_circle(junctions: [Size]) {
  put_away()
  @circled = junctions
}

pub fn toggle_circled(junction: Size) {
  others = @circled.filter(other => other != junction)
  draw_circle(if @circled.has(junction) { others } else { others + [junction] })
}

pub fn select(pipe: Size) {
  if @is_solved { return }
  @selected = pipe
  @stroke = none
  @notes_called += 1
}

pub fn deselect() {
  @selected = none
  @stroke = none
}

pub fn write(pipe: Size, flow: Flow?) { play(:write(pipe, flow)) }

// The range that was being made is over, even if this changes nothing.
pub fn pencil(pipe: Size, range: Range?) {
  @stroke = none
  play(:pencil(pipe, range))
}

// A direction by itself means from 1 up to the capacity.
pub fn pencil_direction(pipe: Size, sign: Flow) {
  pencil(pipe, Range.between(sign, sign * @street.pipes[pipe].capacity))
}

pub fn toggle_stroke() {
  if @selected is none { return }
  @stroke = if @stroke is none { Stroke {} } else { none }
  @notes_called += 1
}

pub fn aim_stroke(sign: Flow) {
  if edit @stroke is some(begun) { begun.sign = sign }
}

// The player gives an amount for a pipe. That writes it, unless they're giving a range's ends.
pub fn give(pipe: Size, flow: Flow) {
  begun = @stroke else return write(pipe, flow)
  if begun.first is some(first) {
    pencil(pipe, Range.between(first, flow))
  } else {
    @stroke = Stroke { ..begun, first: flow }
  }
}

pub fn turn_hydrant(junction: Size) { play(:turn_hydrant(junction)) }

pub fn start_over() {
  play(:start_over)
  put_away()
}

pub fn undo() { play(:undo) }

pub fn redo() { play(:redo) }

// The first call shows where to look, and the second explains it.
pub fn ask_for_hint() {
  @is_hint_explained = @hint is not none
  found = find_hint(@puzzle, @shown_work) else return
  put_away()
  match found {
    :wrong_pipe(pipe) | :wrong_range(pipe) => select(pipe)
    :wrongly_open(_) => {}
    :wrongly_shut(_, step) | :step(step) =>
      draw_circle(@street.all_junctions().filter(junction => step.group[junction]))
  }

  @hint = found
}

// Another tab's move puts the hint away, so the save is read before the hint is.
pub fn take_hint() {
  read_save()
  make(:take_hint(@hint else return))
  put_away()
}
