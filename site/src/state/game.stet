// The street that's being played, and the player's worksheet for it, with its Undo and its save.
// The controls change these through moves.stet, which first looks for another tab's work.
import router
import extra/undo as history
import ../notebook
import ../rules/balance { standing_at }
import ../rules/hint { Hint }
import ../rules/loops { find_loop }
import ../rules/sheet { Sheet }
import ../rules/street { Flow }
import ../rules/worksheet { Range, Worksheet }
import ../town/places { Place }

// Something that the player does to the sheet.
pub type Move =
  | write(Size, Flow?)
  | pencil(Size, Range?)
  | turn_hydrant(Size)
  | take_hint(Hint)
  | start_over
  | undo
  | redo

pub live addressed = Place.from_slug(router.query("street") else "")

pub var place = @addressed else notebook.latest else Place.stop(0)
pub var puzzle = @place.load()
pub live street = @puzzle.street

// The worksheet as the player left it, which is what's saved and undone.
var own_work = notebook.work_for(@place, @puzzle.street)
var steps = history.History<Worksheet>.new()

// What the browser has for this street, which another tab may have changed.
pub live saved_work = notebook.work_for(@place, @street)

// What the page draws. That's the player's own until it's solved, when unmarked hydrants show shut.
pub live shown_sheet = @puzzle.as_shown(@own_work.sheet)
pub live shown_work = Worksheet { ..@own_work, sheet: @shown_sheet }

pub live is_solved = @puzzle.is_solved_by(@own_work.sheet)
pub live is_untouched = @shown_work == Worksheet(Sheet(@street))

pub live standings =
  List.filled_by(@street.junctions.size, j => standing_at(@street, @shown_sheet, j))

pub live looping_pipes = find_loop(@street, @shown_work.currents()) else []
pub live open_hydrants = @street.all_junctions().filter(j => @shown_sheet.marks[j] == :open)
pub live can_undo = @steps.can_undo()
pub live can_redo = @steps.can_redo()

// The proofs in rules/ only help if the page hands them the right values, so page tests check these
// after every event, and those in this folder's other files too.
tested claim @shown_work.fits(@street)

tested claim @is_solved
  == (@shown_sheet.flows == @puzzle.answer.flows
    and @open_hydrants == @street.all_junctions().filter(j => @puzzle.answer.marks[j] == :open))

tested claim @is_solved
  == (@standings.all(standing => standing == :balanced) and @looping_pipes.is_empty())

// These vars change together, so that the page never draws one street with another's sheet.
pub fn go_to(take next: Place) {
  @place = next
  @puzzle = @place.load()
  begin_with_saved()
}

pub fn is_behind_save() -> Bool { @own_work != @saved_work }

// The history is dropped, or Undo would erase the work that was saved.
pub fn begin_with_saved() {
  @own_work = @saved_work
  @steps.clear()
}

// A sheet that was saved when every hydrant had to be marked can be solved and have no tick.
pub fn tick_earlier_save() {
  if @is_solved and not notebook.has_solved(@place) { notebook.tick(@place) }
}

// Every change that the player makes to the sheet comes through here. It returns false, and saves
// nothing, if the move leaves the sheet as it was.
pub fn change_and_save(move: Move) -> Bool {
  // A solved street takes no more writing, so that a stray tap can't spoil it.
  if @is_solved and move is not :undo | :redo | :start_over { return false }
  var next = @own_work
  match move {
    :write(pipe, flow) => next.sheet.write(@street, pipe, flow)
    :pencil(pipe, range) => next.pencil(@street, pipe, range)
    :turn_hydrant(junction) => next.sheet.turn_hydrant(@street, junction)
    :take_hint(hint) => next = hint.taken(@own_work)
    :start_over => next = Worksheet(Sheet(@street))
    :undo => @steps.undo(edit next)
    :redo => @steps.redo(edit next)
  }

  if next == @own_work { return false }
  if move is not :undo | :redo { @steps.record(@own_work) }
  @own_work = next
  notebook.keep(@place, @own_work, @is_solved)
  true
}
