// Whether hints are on, and what the prompter makes of that.
import ../rules/prompter
import ./show
import ./slots

pub live are_on = slots.wants_hints else (show.routine == :act(:year))
pub live turn = if @are_on { prompter.hint(show.now) } else { none }
pub live prompt = prompter.line(show.now, @turn)

pub fn toggle() { slots.choose_hints(not @are_on) }
